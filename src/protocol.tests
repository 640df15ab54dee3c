expect parse("VISIBILITY 1200") == :command(:report_visibility(1_200))
expect parse("VISIBILITY") fails :args
expect parse("VISIBILITY -1") fails :range
expect parse("VISIBILITY 99999999999999999999") fails :range
expect parse("") fails :unknown
expect parse([0xff]) fails :unknown

expect parse("SELECT 27") == :command(:select(:westbound))
expect parse("SELECT off") == :command(:select(none))
expect parse("SELECT 18") fails :missing
