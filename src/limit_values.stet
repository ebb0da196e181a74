// The values of limits, as the user writes them.
import cli
import ./pages { Probe }
import ./periods { RequiredProbes }

pub type Span = Duration
  where it > 0s and it.micros() % 1_000_000 == 0, "must be whole seconds, and at least 1s"

data SpanOption { span: Span }

SpanOption is cli.Cli

// This uses the command line's parser, because time.parse_duration would round what that refuses.
pub fn parse_span(word: Str) -> Span? {
  option = cli.parse<SpanOption>("coldcheck", ["--span={word}"]) catch _ { return none }
  option.span
}

pub data ProbeList { probes: RequiredProbes }

pub ProbeList is Shown, FromText {
  misfit = "must be different probes from 1 to 8, such as 1,2,3"

  fn text(self) -> Text { @probes.map(probe => "{probe}").join(",") }

  fn read(text: Str) -> ProbeList? {
    var probes = List<Probe>()
    for word in text.split(',') {
      probe = try Probe.of(try word.to_int())

      // It's likely a slip for a probe that would go unchecked.
      if probes.has(probe) { return none }
      probes.push(probe)
    }

    ProbeList { probes: try RequiredProbes.of(probes) }
  }
}
