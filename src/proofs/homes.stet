part of homes

pub spec fn position_of(homes: [Home], hash: u64) -> Size? {
  homes.find_where(home => home.path_hash == hash)
}

// These are all homes that the survey keeps, and any that it would add are there or have no room.
spec fn Sight.is_up_to_date(self, homes: [Home], newcomers: [Home], room: Int) -> Bool {
  homes.size <= room
    and (every home in homes { @keeps(home) })
    and (homes.size == room or every newcomer in newcomers {
      not @keeps(newcomer) or any home in homes { home.path_hash == newcomer.path_hash }
    })
}

// What `renew` returns.
pub spec fn are_renewed(
  homes: [Home],
  previous: [Home],
  hidden: [Thing],
  counted: [Entry],
) -> Bool {
  sight_of(counted, most_files) returns _
    and sight_of(counted, most_files).renews(homes, previous, hidden)
}

spec fn Sight.renews(self, homes: [Home], previous: [Home], hidden: [Thing]) -> Bool {
  @newcomers(hidden) returns _
    and @is_up_to_date(homes, @newcomers(hidden), 2 * most_files)
    and (not @is_up_to_date(previous, @newcomers(hidden), 2 * most_files) or homes == previous)
}
