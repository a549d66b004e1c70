section,source,date,act
12 § 301,12 § 205,1998-07-01,"Laws 1998, ch. 41"
12 § 301,9 § 14(b),1998-07-01,"Laws 1998, ch. 41"
12 § 205,7 § 12,1961-03-15,"Laws 1961, ch. 230"
7 § 12,,1923-05-02,"Laws 1923, ch. 88"
9 § 14(b),4 § 2,1947-06-30,"Laws 1947, ch. 112"
9 § 14(b),7 § 12,1975-01-01,"Laws 1974, ch. 9"
4 § 2,,1909-02-17,"Laws 1909, ch. 5"
20 § 1,20 § 2,1990-01-01,"Laws 1989, ch. 3"
20 § 2,20 § 3,1980-01-01,"Laws 1979, ch. 60"
20 § 3,20 § 1,1970-01-01,"Laws 1969, ch. 17"
30 § 1,12 § 205,1950-09-01,"Laws 1950, ch. 74"
40 § 1,39 § 8,1988-04-04,"Laws 1988, ch. 2"
50 § 7,,1999-10-01,"Laws 1999, ch. 301"
50 § 7(c),4 § 2(a)(1),2004-01-01,"Laws 2003, ch. 12"
60 § 1,60 § 1(a),1966-08-01,"Laws 1966, ch. 28"
70 § 1,50 § 7(c)(2),2001-01-01,"Laws 2000, ch. 6"
