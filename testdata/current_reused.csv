section,source,date,act
26 § 30,,1984-07-18,Act of 1984
26 § 41,26 § 30,1986-10-22,Act of 1986
26 § 30,vacated,1986-10-22,Act of 1986
26 § 45,26 § 29,1992-10-24,Act of 1992
26 § 24,,1997-08-05,Act of 1997
