// Takes a batch of radio sources from one copy of the catalog to the next, and finds the pairs that
// they could make in each.
import ./catalog { Source, points_of }
import ./pair_limits { are_similar, longest_span }
import ./radio { Couple, Radio, copy_toward, heading_of, real }
import ./sky { Compass, Heading, Point }

// Some sources, with their rows, where they really are, and where they are in one copy.
pub data Placed {
  rows: List<Size>,
  sources: List<Source>,
  homes: List<Point>,
  compasses: List<Compass>,
  points: List<Point>,
}

fn Placed.new(radio: Radio, take rows: List<Size>) -> Placed {
  sources = radio.sources_at(rows)
  homes = points_of(sources)
  Placed { rows, sources, compasses: sky.compasses_of(homes), points: homes, homes }
}

fn Placed.shift(edit self, radio: Radio, is_steady: Bool, copy_number: Int) {
  @points = if is_steady {
    sky.all_moved(@homes, @compasses, heading_of(copy_number), radio.settings().shift)
  } else {
    @rows.map(row => radio.point(row, copy_number))
  }
}

pub data Lobe { row: Size, source: Source, point: Point }

inline fn Placed.lobe(self, at: Int) -> Lobe {
  Lobe { row: @rows[at], source: @sources[at], point: @points[at] }
}

// If their fluxes are the same, the later row counts as the brighter.
pub data Pair { bright: Lobe, faint: Lobe }

// Steady sources have the same couples in every copy, so those are found once, and their partners
// are shifted with them.
pub type SourceBatch {
  pub readonly radio: read Radio,
  pub readonly copy_number: Int,
  pub readonly placed: Placed,
  is_steady: Bool,
  steady_couples: List<Couple>,
  steady_partners: Placed,  // one for each couple
}

// It begins in the real copy.
pub fn SourceBatch.new(radio: read Radio, rows: [Size], is_steady: Bool) -> SourceBatch {
  placed = Placed(radio, rows)
  steady_couples: List<Couple> = if is_steady and radio.settings().pair_span > 0.0 {
    radio.steady_couples(rows, placed.points, longest_span(radio.settings()))
  } else {
    []
  }

  steady_partners = Placed(radio, steady_couples.map(couple => couple.row))
  SourceBatch { radio, copy_number: real, placed, is_steady, steady_couples, steady_partners }
}

pub fn SourceBatch.shift(edit self, heading: Heading) {
  @copy_number = copy_toward(heading)
  @placed.shift(@radio, @is_steady, @copy_number)
  if @is_steady { @steady_partners.shift(@radio, @is_steady, @copy_number) }
}

// Returns its pairs that are within both limits in this copy. No other batch has any of them.
pub fn SourceBatch.pairs(self) -> List<Pair> {
  (radio, settings) = (@radio, @radio.settings())
  if settings.pair_span == 0.0 { return [] }
  if @is_steady { return @pairs_among(@steady_couples, @steady_partners) }

  couples = radio.stray_couples(@placed.rows, @placed.points, longest_span(settings), @copy_number)
  var partners = Placed(radio, couples.map(couple => couple.row))
  if @copy_number != real { partners.shift(radio, @is_steady, @copy_number) }
  @pairs_among(couples, partners)
}

// Returns the couples that really are similar and near enough.
fn SourceBatch.pairs_among(self, couples: [Couple], partners: Placed) -> List<Pair> {
  settings = @radio.settings()
  longest = longest_span(settings)
  var pairs = List<Pair>()
  pairs.reserve(couples.size)
  for number, couple in couples {
    lobes = [@placed.lobe(couple.at), partners.lobe(number)]
    (a, b) = (lobes[0], lobes[1])
    if not are_similar(a.source, b.source, settings) or a.point.squared_chord(b.point) > longest {
      continue
    }

    bright = Int(
      (b.source.brightness > a.source.brightness)
        | ((b.source.brightness == a.source.brightness) & (b.row > a.row))
    )
    pairs.push(Pair { bright: lobes[bright], faint: lobes[1 - bright] })
  }

  pairs
}
