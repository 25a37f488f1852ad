// Why `arrange` leaves no segment without an hour.
part of forecast

spec fn are_placed(
  entries: [Entry],
  blocks: [List<SkyLanes>],
  is_filled: [[Bool; width]],
  first_hour: Int,
  hours: Int,
) -> Bool {
  are_apart(entries)
    and (every block in blocks { block.size == hours })
    and every entry in entries {
      (block, lane, elapsed) =
        (entry.segment / width, entry.segment % width, entry.hour - first_hour)
      block < blocks.size
        and 0 <= elapsed < hours
        and blocks[block][elapsed].at(lane) == entry.sky
        and is_filled.get(block * hours + elapsed) is some(lanes)
        and lanes[lane]
    }
}

// With no two in the same place, enough entries fill every place.
proof fn enough_fill(entries: [Entry], count: Int, first_hour: Int, hours: Int) {
  require count >= 0, hours > 0, entries.size >= count * hours, are_apart(entries)
  require every entry in entries {
    entry.segment < count and 0 <= entry.hour - first_hour < hours
  }

  claim fill(entries, count, first_hour, hours)

  pigeonhole_in_range(
    entries,
    entry => entry.segment * hours + entry.hour - first_hour,
    0,
    count * hours,
  )
  prove every segment in 0..count {
    every hour in first_hour..first_hour + hours {
      any entry in entries { entry.segment == segment and entry.hour == hour }
    }
  } by {
    place = segment * hours + hour - first_hour
    prove 0 <= place < count * hours
  }
}
