import ./sample { march_1 }

expect day_name(march_1) == "Mon 1 Mar"
expect day_name(march_1 - 1) == "Sun 28 Feb"
expect span(Dates { arrive: march_1, leave: march_1 + 4 }, march_1) == "1–5 Mar"
expect span(Dates { arrive: march_1 - 2, leave: march_1 }, march_1) == "27 Feb – 1 Mar"
expect span(Dates { arrive: march_1, leave: march_1 + 4 }, march_1 - 99) == "1–5 Mar 2027"
expect clock(425) == "07:05"
expect signed_money(-1250, :usd) == "−$1,250"
expect signed_money(40, :brl) == "+R$40"
expect listed(["Ana", "Bo", "Cy"]) == "Ana, Bo and Cy"

test "no two days have the same full name" {
  days = List.filled_by(30 * 365, later => march_1 - 365 + later)
  expect Set.of(days.map(day => full_day_name(day, march_1))).size == days.size
}
