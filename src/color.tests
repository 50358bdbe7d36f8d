fn applied(tone: Tone, levels: [u8]) -> List<u8> { levels.map(level => tone.apply(level)) }

test "brightness and gain clip at both ends" {
  expect applied(:brightness(10), [0, 245, 246]) == [10, 255, 255]
  expect applied(:brightness(-10), [9, 10, 255]) == [0, 0, 245]
  expect applied(:gain(1000), [0, 1]) == [0, 255]
  expect applied(:gain(-1), [0, 200]) == [0, 0]
}

test "halves round up" {
  expect applied(:gain(0.5), [1, 2, 3, 255]) == [1, 1, 2, 128]
  expect applied(:gain(0.4999), [1]) == [0]
  expect applied(:contrast(1.5), [0, 127, 128, 129, 255]) == [0, 127, 128, 130, 255]
}

test "a negative contrast turns the levels around, and its halves still round up" {
  expect applied(:contrast(-1), [0, 1, 128, 255]) == [255, 255, 128, 1]
  expect applied(:contrast(-0.5), [127, 129, 131]) == [129, 128, 127]
  expect applied(:contrast(-1000), [0, 127, 128, 129, 255]) == [255, 255, 128, 0, 0]
}

test "a gamma above 1 lightens, and keeps black and white" {
  expect applied(:gamma(2), [0, 1, 64, 255]) == [0, 16, 128, 255]
  expect applied(:gamma(0.5), [0, 128, 255]) == [0, 64, 255]
  expect applied(:gamma(0.0001), [0, 254, 255]) == [0, 0, 255]
  level = u8(each(0..256))
  expect Tone.gamma(1).apply(level) == level
}

// No claim covers gamma, so this tries it wherever a small error would show. A level's answer only
// grows with the gamma, and passes from `answer` to the next at a gamma that logarithms give.
test "every level's answer steps up at exactly the right gamma" {
  for level in 1..255 {
    for answer in 0..255 {
      turning_point = 10_000.0 * (F64(level) / 255.0).ln() / ((F64(answer) + 0.5) / 255.0).ln()
      below = turning_point.floor().to_int() else panic("it's finite")

      // The logarithms' own error is smaller than this, so it can't have picked the wrong side.
      expect (turning_point - turning_point.round()).abs() > turning_point * 2e-13
      if Gamma.of(Number.units(below)) is some(gamma) {
        expect Tone.gamma(gamma).apply(u8(level)) <= answer
      }

      if Gamma.of(Number.units(below + 1)) is some(gamma) {
        expect Tone.gamma(gamma).apply(u8(level)) > answer
      }
    }
  }
}

test "any gamma keeps black and white, and the order of the levels" (gamma: Gamma) {
  levels = applied(:gamma(gamma), List.filled_by(256, level => u8(level)))
  expect levels[0] == 0 and levels[255] == 255 and levels.is_sorted()
}

test "levels stretch the range between black and white" {
  levels = Levels { black: 10, white: 110 }
  expect applied(:levels(levels), [0, 10, 11, 60, 110, 255]) == [0, 0, 3, 128, 255, 255]
}

test "a curve is straight between its knots, and flat outside them" {
  curve = Tone.curve([
    Knot { input: 10, output: 20 },
    Knot { input: 20, output: 25 },
    Knot { input: 30, output: 5 },
  ])
  expect applied(curve, [0, 10, 11, 20, 21, 30, 255]) == [20, 20, 21, 25, 23, 5, 5]
}

const sample = Pixel { red: 200, green: 101, blue: 10 }

test "a tone change can be for one channel" {
  expect Change.tone(:invert, none).apply(sample) == Pixel { red: 55, green: 154, blue: 245 }
  expect Change.tone(:invert, :red).apply(sample) == Pixel { ..sample, red: 55 }
  expect Change.tone(:invert, :green).apply(sample) == Pixel { ..sample, green: 154 }
  expect Change.tone(:invert, :blue).apply(sample) == Pixel { ..sample, blue: 245 }
}

test "a mix reads the old channels, and rounds and clips each sum once" {
  mix = Mix {
    red: Weights { red: 2, green: -1, blue: -10 },
    green: Weights { red: 0.0025, green: 0.5, blue: 0.05 },
    blue: Weights { red: -1, green: 1, blue: 1 },
  }

  expect Change.mix(mix).apply(sample) == Pixel { red: 199, green: 52, blue: 0 }
}

fn partly(part: Int, whole: Int) -> Strength { :partial(Fraction { part, whole }) }

test "a change at part strength goes that far, and halves round up in both directions" {
  invert = Change.tone(:invert, none)
  expect invert.apply_at(:zero, sample) == sample
  expect invert.apply_at(partly(1, 1_000_001), sample) == sample
  expect invert.apply_at(partly(1, 3), sample) == Pixel { red: 152, green: 119, blue: 88 }
  expect invert.apply_at(partly(1, 2), sample) == gray(128)
  expect invert.apply_at(partly(500_000, 1_000_001), sample)
    == Pixel { red: 128, green: 127, blue: 127 }
  expect invert.apply_at(:full, sample) == Pixel { red: 55, green: 154, blue: 245 }
}

test "a change is rounded and clipped before it's weakened" {
  expect Change.tone(:gain(3), none).apply_at(partly(1, 2), gray(100)) == gray(178)
  expect Change.tone(:gain(1.5), none).apply_at(partly(1, 2), gray(1)) == gray(2)
}
