section,source,date,act1 ยง 1,,2000-01-01,An Act1 ค 2,,2000-01-01,An Act