fn ends(months: Size, today: Str) -> Text {
  found = Outlook.after(months, Date.parse(today) else panic("that's a date"))
  "{found.years_remaining else return found.outlook.name} {found.closing_year else 0}"
}

// The closing year is that of the first month that isn't covered, and this month is the first.
test ends {
  0, "2027-12-31"    => "0.0 2027"
  1, "2027-12-01"    => "0.0 2028"
  11, "2027-01-31"   => "0.9 2027"
  12, "2027-01-01"   => "1.0 2028"
  1199, "2027-03-01" => "99.9 2127"
  1200, "2027-03-01" => "over_100_years"
}
