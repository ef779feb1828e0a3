// Narrows the matches to one tool, or to one version of it.
import ./search { Match }
import ./write_up { Case }

// A version belongs to its tool, since one tool's 2.0 has nothing to do with another's.
pub type Facet = all | tool(Text) | version(tool: Text, version: Text)

// A tool that has matches, and the versions that they're for.
pub data Choices { key tool: Text, versions: List<Text> }

fn Facet.allows(self, case: Case) -> Bool {
  match self {
    :all => true
    :tool(tool) => case.tool() == tool
    :version(tool, version) =>
      case.tool() == tool and case.write_up.versions.any(it => it.text == version)
  }
}

spec fn is_for_tool(found: Match, tool: Text) -> Bool { found.case.write_up.tool.text == tool }

spec fn is_for_version(found: Match, tool: Text, version: Text) -> Bool {
  is_for_tool(found, tool) and any listed in found.case.write_up.versions { listed.text == version }
}

pub fn Facet.narrow(self, matches: [Match]) -> List<Match> {
  // It leaves exactly the matches for that tool or version, in their order.
  claim match self {
    :all => result == matches
    :tool(tool) => result == matches.filter(found => is_for_tool(found, tool))
    :version(tool, version) =>
      result == matches.filter(found => is_for_version(found, tool, version))
  }

  matches.filter(found => @allows(found.case))
}

pub fn Facet.count(self, matches: [Match]) -> Int {
  claim result == @narrow(matches).size

  matches.count(found => @allows(found.case))
}

// The tool with the best match comes first.
pub fn choices_for(matches: [Match]) -> List<Choices> {
  // Each match can be reached by its tool and by each of its versions.
  claim every found in matches {
    any choices in result {
      is_for_tool(found, choices.tool)
        and every version in found.case.write_up.versions { choices.versions.has(version.text) }
    }
  }

  // No choice leaves nothing.
  claim every choices in result {
    (any found in matches { is_for_tool(found, choices.tool) })
      and every version in choices.versions {
        any found in matches { is_for_version(found, choices.tool, version) }
      }
  }

  var versions = Map<Text, Set<Text>>()
  for at, found in matches {
    invariant every tool: Text {
      versions.has(tool) == any done in matches[..at] { is_for_tool(done, tool) }
    }

    invariant every tool, known in versions {
      every version: Text {
        known.has(version) == any done in matches[..at] { is_for_version(done, tool, version) }
      }
    }

    add_versions(edit versions.get_or_insert(found.case.tool(), Set()), found.case)
  }

  offered =
    versions.map((tool, known) => Choices { tool, versions: known.keys().sorted_by(version_order) })
  prove every choices in offered {
    versions.get(choices.tool) is some(known)
      and every version: Text { choices.versions.has(version) == known.has(version) }
  }

  prove every tool, _ in versions {
    any choices in offered { choices.tool == tool }
  }

  offered
}

fn add_versions(edit known: Set<Text>, case: Case) {
  claim every version: Text {
    known.has(version)
      == ((old known).has(version)
        or any listed in case.write_up.versions { listed.text == version })
  }

  for version in case.write_up.versions { known.add(version.text) }
}

// 4.9 comes before 4.10.
pub fn version_order(version: Text) -> List<Int> {
  version.split('.').list().filter_map(part => part.to_int())
}
