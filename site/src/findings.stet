// The figures that sum up a player's mirror pairs.
import ./examples { standard_kick }
import ./eye { Eye, Margins, may_be_chance }
import ./pair { Pair }
import ./setup { Roof, Slant, Width }
import ./words { verdict }

// A bar's pull is either the mean of some pairs' pulls, or the fit's estimate with its margin.
pub type Basis = measured(samples: List<F64>) | estimated(margin: Int)

pub data Bar { key label: Text, pull: F64, basis: Basis }

pub fn Bar.is_hollow(self) -> Bool {
  @basis is :estimated(margin) and may_be_chance(@pull, margin)
}

pub data Findings {
  steep_pull: F64,
  habit: F64,
  curl_percent: F64,
  mean_miss: F64,
  spot_on_count: Int,
  by_slant: List<Bar>,
  by_width: List<Bar>,
  by_roof: List<Bar>,
}

// The pairs come from one whole round or more, so every slant and width has some.
pub fn Findings.new(pairs: [Pair], eye: Eye, margins: Margins) -> Findings {
  misses = misses_of(pairs)
  by_slant = Slant.all.map(
    slant => measured(slant.label, pairs.filter(pair => pair.kick.setup.slant == slant), eye)
  )
  Findings {
    steep_pull: by_slant[Int(Slant.steep)].pull,
    habit: mean(pairs.map(pair => pair.habit())),
    curl_percent: 100.0 * (1.0 - eye.curl_missed),
    mean_miss: average_miss(misses),
    spot_on_count: misses.count(miss => verdict(miss) == :spot_on),
    by_slant,
    by_width: Width.all.map(
      width => measured(width.label, pairs.filter(pair => pair.kick.setup.width == width), eye)
    ),
    by_roof: Roof.all.map(roof => estimated(roof, eye, margins)),
  }
}

pub fn misses_of(pairs: [Pair]) -> List<Int> {
  pairs.flat_map(pair => [pair.miss(false).abs(), pair.miss(true).abs()])
}

pub fn average_miss(misses: [Int]) -> F64 { mean(misses.map(miss => F64(miss))) }

// Curl and stripes do more at a wide or steep barn, so they don't cancel out of a plain mean, even
// though each angle and width meets each of them once.
fn measured(label: Str, pairs: [Pair], eye: Eye) -> Bar {
  samples = pairs.map(pair => eye.evened_pull(pair))
  Bar { label, pull: mean(samples), basis: :measured(samples) }
}

// A plain mean would flatter whichever roof was dealt the barn that's both steep and wide, so the
// roofs are compared on one and the same barn.
fn estimated(roof: Roof, eye: Eye, margins: Margins) -> Bar {
  kick = standard_kick(roof)
  Bar { label: roof.label, pull: eye.pull(kick), basis: :estimated(margins.for_kick(kick)) }
}

// With a margin of half a meter under any roof, an illusion could be there and not show.
pub fn Findings.could_hide_illusion(self) -> Bool {
  @by_roof.any(bar => bar.basis is :estimated(margin) and margin >= 50)
}

fn mean(values: [F64]) -> F64 { values.sum() / F64(values.size) }

// The range of pulls that some bars share. It takes in zero and at least half a meter, so that
// small pulls look small.
pub data Scale { low: F64, high: F64 }

pub fn Findings.scale(self) -> Scale { Scale.fitting(@by_slant + @by_width + @by_roof) }

pub fn Scale.fitting(bars: [Bar]) -> Scale {
  var scale = Scale { low: 0.0, high: 50.0 }
  for bar in bars {
    scale.take_in(bar.pull)
    if bar.basis is :measured(samples) {
      for pull in samples { scale.take_in(pull) }
    }
  }

  scale
}

fn Scale.take_in(edit self, pull: F64) {
  self = Scale { low: min(@low, pull), high: max(@high, pull) }
}

pub fn Scale.percent(self, pull: F64) -> F64 { 100.0 * (pull - @low) / (@high - @low) }
