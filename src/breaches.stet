// Finds the rows of a report that another broadcaster's exclusive grant covers. Unlike a verdict, a
// breach isn't stored, so it goes by the grants and licensees of the moment.
import ./grant_keys { GrantKey, contract_of }
import ./registry { Filed, Registry }
import ./report_log { ReportLog, line_in_file }
import ./rights { Airing }

// `grant` is the exclusive one.
pub data Breach { line: Int, airing: Airing, was_accepted: Bool, grant: GrantKey }

// Returns the breaches in the report `id`, which `broadcaster` sent, in the order of their lines.
pub fn find_all(registry: Registry, log: ReportLog, id: Str, broadcaster: Str) -> List<Breach> {
  var rivals = Rivals { broadcaster }, found = List<Breach>()
  for row in log.usage.all().under(id) {
    airing = row.value().airing
    grant = rivals.find_breached(registry, airing) else continue
    found.push(Breach { line: line_in_file(row.key()), airing, was_accepted: true, grant })
  }

  for row in log.rejections.all().under(id) {
    :unlicensed(airing, _) = row.value() else continue
    grant = rivals.find_breached(registry, airing) else continue
    found.push(Breach { line: line_in_file(row.key()), airing, was_accepted: false, grant })
  }

  found.sort_by_int(breach => breach.line)
  found
}

// Other broadcasters' exclusive grants, under the key of each title that's been asked about.
type Rivals { broadcaster: Text, by_title: Map<Text, List<Filed>> = Map() }

// Returns the first of them that was stored, of those that cover an airing.
fn Rivals.find_breached(edit self, registry: Registry, airing: Airing) -> GrantKey? {
  title = airing.title.key
  grants = @by_title.get_or_insert_by(title, () => {
    registry.grants_of(title).filter(filed => {
      filed.grant.is_exclusive and registry.standing(contract_of(filed.key), @broadcaster) is :rival
    })
  })

  grants.first_where(filed => filed.grant.covers(airing))?.key
}
