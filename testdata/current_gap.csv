section,source,date,act
12 § 205,7 § 12,1961-03-15,Act of 1961
