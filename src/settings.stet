import cli
import ./sky { Arcseconds }
import ./verdict { Confidence }

pub data Settings {
  confidence: Confidence = 0.8,  // the probability that an answer needs, or else it's ambiguous
  systematic: Systematic = 0.1,  // the error between the catalogs' frames
  field: Arcseconds = 120.0,  // the radius in which crowding is measured
  pair_span: Arcseconds = 60.0,  // how far apart two lobes may be, or 0 for no pairs
  pair_ratio: Ratio = 4.0,  // how many times brighter one lobe may be than the other
  shift: Arcseconds = 120.0,  // how far to move the radio sources, to count false matches
  accept_within: Arcseconds? = none,  // match an ambiguous galaxy this near, if no rival is close
} where shift >= 2.0 * pair_span, "--shift must be at least twice --pair-span"

pub Settings is cli.Cli {
  confidence as "--confidence P",
  systematic as "--systematic ARCSEC",
  field as "--field ARCSEC",
  pair_span as "--pair-span ARCSEC",
  accept_within as "--accept-within ARCSEC"
}

// It's never 0, so that sources which claim to have no error can still be weighed.
pub type Systematic = F64 where 1e-6 <= it <= 648_000.0, "must be from 0.000001 to 648000"
pub type Ratio = F64 where it >= 1.0, "must be at least 1"
