// Draws a village's ages as a pyramid, with women on the left and men on the right.
import unicode
import ./tally { Range }
import ./village { Ages, People, men, oldest, women }

// The bands are five years wide, apart from the last, which is 90 and over.
pub const band_count = 19
const band_years = 5

pub fn ages_of(band: Int) -> Ages {
  require 0 <= band < band_count

  first = band * band_years
  Ages { first, last: if band == band_count - 1 { oldest } else { first + band_years - 1 } }
}

pub fn count_in(people: People, sex: Int, band: Int) -> Int {
  require 0 <= sex < 2, 0 <= band < band_count
  claim result == people[sex][ages_of(band).first..ages_of(band).last + 1].sum()

  ages = ages_of(band)
  people[sex][ages.first..ages.last + 1].sum(n => Int(n))
}

// The women and the men of each band, youngest first.
pub type Pyramid = List<[Range; 2]>

pub fn exactly(people: People) -> Pyramid {
  List.filled_by(band_count, band => {
    (female, male) = (count_in(people, women, band), count_in(people, men, band))
    [Range.exactly(female), Range.exactly(male)]
  })
}

// This keeps a small village's chart within 80 columns.
const max_blocks = 22

// Returns how many people a block has to stand for, if all of these are to be drawn to one scale.
pub fn people_per_block(pyramids: [Pyramid]) -> Int {
  var largest = 1
  for pyramid in pyramids {
    for band in pyramid {
      largest = max(largest, max(band[women].high, band[men].high))
    }
  }

  largest.ceil_div(max_blocks)
}

pub fn draw(pyramid: Pyramid, per_block: Int) -> Text {
  var rows: List<List<Text>> = [["Women", "", "Age".pad_start(4), "", "Men"]]
  for band, ranges in reverse pyramid {
    (left, right) = (bar(ranges[women], per_block).reversed(), bar(ranges[men], per_block))
    rows.push([
      "{ranges[women]}",
      left.join("").pad_start(max_blocks),
      "{ages_of(band)}".pad_start(4),
      right.join("").pad_end(max_blocks),
      "{ranges[men]}",
    ])
  }

  unicode.format_table(rows, [:right])
}

// Returns a bar's blocks, from the center outward. Lengths round up, so that nobody is invisible.
fn bar(range: Range, per_block: Int) -> List<Str> {
  List.filled_by(range.high.ceil_div(per_block), block => {
    before = block * per_block
    if before < range.low { "█" } else if before < range.middle { "▒" } else { "░" }
  })
}

pub fn legend(per_block: Int) -> Text {
  """
    A block is {per_block.with_noun("person", "people")}. The bar is █ up to the low end of the likely range,
    ▒ up to the middle future, and ░ up to the high end.

    """
}
