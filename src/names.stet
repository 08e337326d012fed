// Finds things by their names, which have to be unique within each list.

internal data RepeatedName { name: Text }

// Returns each name's position. It fails at the first name that it has already seen.
internal fn positions(names: [Text]) -> Map<Text, Size> fails RepeatedName {
  claim if succeeds {
    every name, position in result { names.get(position) == name }
  }

  claim if succeeds {
    every position, name in names { result.get(name) == position }
  }

  var found = Map<Text, Size>()
  for position, name in names {
    if found.get_or_insert(name, position) != position { fail RepeatedName { name } }
  }

  found
}

internal fn check_unique(names: [Text]) fails RepeatedName { _ = positions(names) }

// How the names that are wanted pair up with those on offer.
internal data Matching {
  // For each wanted name, its position among those on offer.
  partners: List<Size?>,
  // Each of these is in the order of its own list.
  only_wanted: List<Text>,
  only_offered: List<Text>,
}

internal fn match_names(wanted: [Text], offered: [Text]) -> Matching {
  claim result.partners.size == wanted.size and every i, name in wanted {
    if result.partners[i] is some(partner) {
      offered.get(partner) == name
    } else {
      not offered.has(name)
    }
  }

  claim every name: Text {
    result.only_wanted.has(name) == (wanted.has(name) and not offered.has(name))
      and result.only_offered.has(name) == (offered.has(name) and not wanted.has(name))
  }

  found = positions(offered) catch e { panic("the name {e.name} is on offer twice") }
  partners = wanted.map(name => found.get(name))
  var only_wanted = List<Text>(), is_taken = List.filled(offered.size, false)
  for i, partner in partners {
    invariant every name: Text {
      only_wanted.has(name) == (wanted[..i].has(name) and not offered.has(name))
    }

    invariant every position, name in offered { is_taken[position] == wanted[..i].has(name) }

    if partner is some(position) { is_taken[position] = true } else { only_wanted.push(wanted[i]) }
  }

  var only_offered = List<Text>()
  for position, name in offered {
    invariant every other: Text {
      only_offered.has(other) == (offered[..position].has(other) and not wanted.has(other))
    }

    if not is_taken[position] { only_offered.push(name) }
  }

  Matching { partners, only_wanted, only_offered }
}
