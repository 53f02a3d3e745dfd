// Values that several modules' tests use.
import ./tuning { Command, Settings, Trigger, Triggers }

pub const soft_sip = Command { force: :soft, direction: :sip }
pub const hard_sip = Command { force: :hard, direction: :sip }
pub const soft_puff = Command { force: :soft, direction: :puff }
pub const hard_puff = Command { force: :hard, direction: :puff }

pub const usual_words = "soft-sip=300/30 hard-sip=900/20 soft-puff=400/30 hard-puff=1200/20"

pub const usual = Settings {
  sip: Triggers {
    soft: Trigger { threshold: 300, hold_ms: 30 },
    hard: Trigger { threshold: 900, hold_ms: 20 },
  },
  puff: Triggers {
    soft: Trigger { threshold: 400, hold_ms: 30 },
    hard: Trigger { threshold: 1200, hold_ms: 20 },
  },
}
