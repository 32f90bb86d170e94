// Says how much memory is spare, beyond what's kept for reports and restarts. admission.stet uses
// that to refuse data, and scheduler.stet to decide what may run.
import net
import runtime
import serving

// What's kept free below the point where the runtime stops large tasks. Each is in addition to
// those above it. A limit of under 512 MB keeps less, in proportion.
pub table Reserve | megabytes: Int {
  judging         | 80  // To judge the costliest run that the quotas allow.
  ending          | 16  // For its postmortem, until its own rows are gone.
  following       | 32  // To move or release all of a run's objects, after new ones are refused.
}

pub fn Reserve.bytes(self) -> Int { @megabytes * min(memory_limit(), 512 << 20) / 512 }

// Reads how much memory is in use. It's a port so that a test can choose the answer.
pub port Gauge {
  read(used: net.Metric) -> Int
}

pub type RuntimeGauge {}

pub RuntimeGauge is Gauge {
  fn read(self, used: net.Metric) -> Int { runtime.read(used) else 0 }
}

default Gauge = RuntimeGauge {}

fn memory_limit() -> Int { runtime.read(:memory_limit) else Size.max_items() }

// How much more could be used, and still leave room to judge a run.
pub fn spare_bytes(used: net.Metric) -> Int {
  serving.Split.large.of(memory_limit()) - Reserve.judging.bytes() - Gauge.read(used)
}
