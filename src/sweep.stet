// Takes every radio source through the real copy of the catalog, the shifted ones, or all of them.
// In the real copy it finds only links, since singles.stet has searched there already.
import parallel
import ./batches { SourceBatch }
import ./circles { Spot, batch_size }
import ./galaxies { Galaxies }
import ./hosts { Hosts }
import ./lobes { Link, LinkParts }
import ./radio { Radio, Run }
import ./search { Search }
import ./shifted { Findings, ShiftedCopy }
import ./sky { Heading }

pub data AllCopies { real: LinkParts, shifted: List<ShiftedCopy> }

pub fn real_copy(radio: Radio, galaxies: Galaxies, hosts: Hosts) -> LinkParts {
  found = sweep(radio, galaxies, hosts, :just_real)
  take found.real
}

pub fn shifted_copies(radio: Radio, galaxies: Galaxies, hosts: Hosts) -> List<ShiftedCopy> {
  found = sweep(radio, galaxies, hosts, :just_shifted)
  take found.shifted
}

// This is quicker than calling the other two, since each batch goes through every copy while the
// galaxies around it are in the cache.
pub fn all_copies(radio: Radio, galaxies: Galaxies, hosts: Hosts) -> AllCopies {
  sweep(radio, galaxies, hosts, :both)
}

table Extent   | has_real: Bool | shifted_count: Size {
  just_real    | true           | 0
  just_shifted | false          | Heading.all.size
  both         | true           | Heading.all.size
}

fn sweep(radio: Radio, galaxies: Galaxies, hosts: Hosts, extent: Extent) -> AllCopies {
  swept = parallel.map(radio.runs, run => sweep_run(radio, run, galaxies, hosts, extent))
  var real: LinkParts = [], shifted = List.filled(extent.shifted_count, ShiftedCopy { runs: [] })
  for run in take swept {
    real.push(take run.real)
    for heading, findings in take run.shifted { shifted[heading].runs.push(findings) }
  }

  AllCopies { real, shifted }
}

type SweptRun { real: List<Link>, shifted: List<Findings> }

fn sweep_run(radio: Radio, run: Run, galaxies: Galaxies, hosts: Hosts, extent: Extent) -> SweptRun {
  settings = radio.settings()
  var real = List<Link>(), shifted = List.filled(extent.shifted_count, Findings {})
  var search = Search(galaxies)
  for rows in run.rows.chunks(batch_size) {
    var batch = SourceBatch(radio, rows, run.is_steady)
    galaxies.prefetch_around(
      batch.placed.points.map(point => Spot(point.ra, point.dec)),
      settings.shift + settings.field,
    )
    if extent.has_real { lobes.add_links(edit real, edit search, batch, hosts) }
    for at, edit findings in shifted {
      batch.shift(Heading.all[at])
      findings.add(edit search, batch, hosts)
    }
  }

  real.shrink_to_fit()
  for edit findings in shifted { findings.shrink_to_fit() }
  SweptRun { real, shifted }
}
