// Narrows the matches to one tool, or to one version of it.
import ./search { Match }
import ./write_up { Case }

// A version belongs to its tool, since one tool's 2.0 has nothing to do with another's.
pub type Facet = all | tool(Text) | version(tool: Text, version: Text)

// A tool that has matches, and the versions that they're for.
pub data Choices { key tool: Text, versions: List<Text> }

fn Facet.allows(self, case: Case) -> Bool {
  match self {
    :all => true
    :tool(tool) => case.tool() == tool
    :version(tool, version) =>
      case.tool() == tool and case.write_up.versions.any(it => it.text == version)
  }
}

pub fn Facet.narrow(self, matches: [Match]) -> List<Match> {
  matches.filter(found => @allows(found.case))
}

pub fn Facet.count(self, matches: [Match]) -> Int {
  claim result == @narrow(matches).size

  matches.count(found => @allows(found.case))
}

// The tool with the best match comes first.
pub fn choices_for(matches: [Match]) -> List<Choices> {
  var versions = Map<Text, Set<Text>>()
  for found in matches {
    edit known = versions.get_or_insert(found.case.tool(), Set())
    for version in found.case.versions() { known.add(version) }
  }

  versions.map((tool, known) => Choices { tool, versions: known.keys().sorted_by(version_order) })
}

// 4.9 comes before 4.10.
pub fn version_order(version: Text) -> List<Int> {
  version.split('.').list().filter_map(part => part.to_int())
}
