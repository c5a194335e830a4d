// The masks and the rules: all that the user has said about how to read the hosts' output.
import ./masks { MaskSettings }
import ./rules { Purpose, Rule }

// A done rule matches the last line of a good run.
pub data Setup {
  mask_settings: MaskSettings,
  ignore_rules: List<Rule> = [],
  done_rules: List<Rule> = [],
}

pub fn Setup.usual() -> Setup { Setup { mask_settings: MaskSettings.usual() } }

pub fn Setup.rules_for(self, purpose: Purpose) -> edit List<Rule> {
  match purpose {
    :ignore => @ignore_rules
    :done => @done_rules
  }
}

// A rule that's already there isn't added again.
pub fn Setup.add_rule(edit self, purpose: Purpose, typed: Str) {
  @rules_for(purpose).push_unique(Rule.parse(typed))
}
