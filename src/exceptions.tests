// The order of a link's exceptions.
import server/scenarios { read_file, run_command }
import ./helpers { hotel }
import ./main { with_rates }

test "exceptions from separate runs are in order of date" with scenarios {
  with_rates(hotel, () => {
    for date in ["2027-07-05", "2027-07-19", "2027-07-12"] {
      expect run_command("set rates double 85 {date}").exit_code == 0
    }

    expect (read_file("rates") else "").contains("""
      2027-06-01..2027-09-30           double -20
      2027-07-05                       70 instead of double -20
      2027-07-12                       70 instead of double -20
      2027-07-19                       70 instead of double -20
      """)
  })
}
