import ./samples { date }

expect date("0000-01-01").day_number() == calendar_start
expect date("9999-12-31").day_number() == calendar_end
