expect parse("VISIBILITY 1200") == :open_change(:report_visibility(1_200))
expect parse("VISIBILITY") fails :args
expect parse("VISIBILITY -1") fails :range
expect parse("VISIBILITY 99999999999999999999") fails :range
expect parse("") fails :unknown
expect parse([0xff]) fails :unknown

expect parse("SELECT 27") == :open_change(:select(:westbound))
expect parse("SELECT off") == :open_change(:select(none))
expect parse("SELECT 18") fails :missing

expect parse("FAIL LAMP north 31")
  == :open_change(:fail_part(:lamp(Lamp { row: :north, number: 31 })))

expect parse("FAIL LAMP north {each(0, 32)}") fails :missing
expect parse("FAIL LAMP apron 1") fails :missing
expect parse("REPAIR SUPPLY b") == :electrician_change(:repair(:supply(:b)))
expect parse("REPAIR REGULATOR north c") fails :missing
expect parse("FAIL") fails :args

expect parse("TAG center b") == :electrician_change(:tag(Circuit { row: :center, supply: :b }))
expect parse("REPAIR TAG center b") fails :args

expect parse("LIMIT north 30 0") == :electrician_change(:set_limit(RowLimit {
  row: :north,
  limit: Limit { total: 30, together: 0 },
}))

expect parse("LIMIT north {each("31 0", "32 1", "1 32", "-1 1")}") fails :range

expect parse("LIMIT north 5 1 FROM 0") == parse("LIMIT north 5 1")

expect parse("LIMIT north 5 1 FROM 9999") == :electrician_change(:set_limit(RowLimit {
  row: :north,
  limit: Limit { total: 5, together: 1 },
  from: 9_999,
}))

expect parse("LIMIT north 5 1 FROM {each("10000", "-1", "fog")}") fails :range
expect parse("LIMIT north {each("31 1", "1 32")} FROM 800") fails :range
expect parse("LIMIT north 5 1 {each("AT 800", "800", "FROM", "FROM 800 900")}") fails :args
expect parse("LIMIT nowhere 5 1 FROM fog") fails :missing

expect parse("UNLIMIT north FROM 1") == :electrician_change(:remove_limit(:north, 1))
expect parse("UNLIMIT north FROM 9999") == :electrician_change(:remove_limit(:north, 9_999))
expect parse("UNLIMIT north FROM {each(0, 10_000)}") fails :range
expect parse("UNLIMIT nowhere FROM 0") fails :missing
expect parse("UNLIMIT") fails :args

expect parse("INSPECT north") == :electrician_change(:inspect(:north))
expect parse("INSPECT off") == :open_change(:end_inspection)
expect parse("INSPECT {each("nowhere", "OFF", "09")}") fails :missing
expect parse("INSPECT {each("", "north a", "off north", "nowhere a")}") fails :args

expect parse("ROWS AT 0") == :query(:rows(0))
expect parse("REPAIRS 27 AT {Int.max_value()}") == :query(:repairs(:westbound, Int.max_value()))
expect parse("{each("ROWS", "REPAIRS 09")} AT {each("-1", "99999999999999999999")}") fails :range
expect parse("{each("ROWS", "REPAIRS 09")} {each("AT", "800", "FROM 800")}") fails :args
expect parse("REPAIRS 18 AT fog") fails :missing
