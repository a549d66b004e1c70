section,source,date,act
5 § 7,,1950-01-01,"Laws 1950, ch. 1"
9 § 2,,2004-01-01,"Laws 2003, ch. 40"
5 § 7(c),,2004-01-01,"Laws 2003, ch. 12"
1 § 1,,2004-01-01,"Laws 2003, ch. 77"
