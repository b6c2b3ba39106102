// Sorts records, by position, into groups that are each one publication.
//
// The matching rules only propose joins. This module has the last word, and it compares the
// identifiers of whole groups, so that no chain of resemblances can unite two different ones. Nor
// can one unite two records that it was told to keep apart.
import ./identifiers { Identifiers, are_different, covers }

// A group is named by the position of one of its records.
pub type Groups {
  pub readonly ids: List<Identifiers>,  // by record
  pub readonly group_of: List<Size>,  // by record
  pub readonly apart: List<(Size, Size)> = [],  // records that may never share a group
  members: List<List<Size>>,  // by group
  known: List<Identifiers>,  // by group: all that its members say
  barred: List<List<Size>>,  // by group: the records that its members are kept apart from
}
  claim @group_of.size == @ids.size and @members.size == @ids.size and @known.size == @ids.size
  claim every record, group in @group_of {
    group < @ids.size and covers(@known[group], @ids[record]) and @members[group].has(record)
  }
  claim every group, records in @members {
    every record in records { record < @ids.size and @group_of[record] == group }
  }
  claim @barred.size == @ids.size
  claim every (a, b) in @apart {
    a < @ids.size
      and b < @ids.size
      and @group_of[a] != @group_of[b]
      and @barred[@group_of[a]].has(b)
      and @barred[@group_of[b]].has(a)
  }

// Starts with each record on its own.
pub fn Groups.new(ids: [Identifiers]) -> Groups {
  claim result.ids == ids

  Groups {
    ids,
    group_of: List.filled_by(ids.size, record => Size(record)),
    members: List.filled_by(ids.size, record => [Size(record)]),
    known: ids,
    barred: List.filled(ids.size, List<Size>()),
  }
}

pub fn Groups.are_together(self, a: Size, b: Size) -> Bool { @group_of[a] == @group_of[b] }

// Returns the records in the same group as this one, in no particular order.
pub fn Groups.records_with(self, record: Size) -> [Size] { @members[@group_of[record]] }

pub fn Groups.keep_apart(edit self, a: Size, b: Size) {
  require a < @ids.size and b < @ids.size and not @are_together(a, b)
  claim @ids == old @ids and @apart == old @apart + [(a, b)]

  @apart.push((a, b))
  @barred[@group_of[a]].push(b)
  @barred[@group_of[b]].push(a)
}

// Whether some record in one's group has to be kept apart from some record in the other's.
pub fn Groups.are_kept_apart(self, a: Size, b: Size) -> Bool {
  @barred[@group_of[a]].any(record => @are_together(record, b))
}

// Unites the groups of two records, unless their identifiers conflict or they're kept apart.
pub fn Groups.join(edit self, a: Size, b: Size) {
  require a < @ids.size and b < @ids.size
  claim @ids == old @ids and @apart == old @apart
  claim only_unites(old @group_of, @group_of)

  var stays = @group_of[a], moves = @group_of[b]
  if stays == moves or @known[stays].conflicts_with(@known[moves]) or @are_kept_apart(a, b) {
    return
  }

  // Moving the smaller group keeps the whole job to n log n steps.
  if @members[stays].size < @members[moves].size { swap(edit stays, edit moves) }
  @known[stays].fill_from(copy @known[moves])
  @barred[stays].append(replace(edit @barred[moves], []))
  moved = replace(edit @members[moves], [])
  for record in moved { @group_of[record] = stays }
  @members[stays].extend(moved)
}

// Whether the records that shared a group still do.
pub spec fn only_unites(before: [Size], after: [Size]) -> Bool {
  after.size == before.size and every a in 0..before.size {
    every b in 0..before.size { before[a] != before[b] or after[a] == after[b] }
  }
}

// Whether each of the records `0..count` is in exactly one group, and no group is empty.
pub spec fn is_partition(groups: [List<Size>], count: Int) -> Bool {
  (every group in groups {
    group.size > 0 and every record in group { record < count }
  })
    and (every record in 0..count { groups.sum(group => group.count(r => r == record)) == 1 })
    and groups.sum(group => group.size) == count
}

// Lists the groups in the order of their first records, each with its records in order.
pub fn Groups.list(self) -> List<List<Size>> {
  claim is_partition(result, @ids.size)
  claim every group in result {
    every a in group {
      every b in group { not are_different(@ids[a], @ids[b]) }
    }
  }

  claim every group in result {
    every a in group {
      every b in 0..@ids.size { group.has(b) == (@group_of[a] == @group_of[b]) }
    }
  }

  var listed = List<List<Size>>(), place_of = Map<Size, Size>()
  for record, group in @group_of {
    invariant every label, place in place_of {
      place < listed.size
        and listed[place].size > 0
        and listed[place][0] < record
        and @group_of[listed[place][0]] == label
    }

    invariant every records in listed {
      records.size > 0
        and every r in records { r < record and @group_of[r] == @group_of[records[0]] }
    }

    invariant every place, records in listed { place_of.get(@group_of[records[0]]) == place }

    if place_of.get(group) is some(place) {
      listed[place].push(record)
    } else {
      place_of[group] = listed.size
      listed.push([record])
    }
  }

  listed
}
