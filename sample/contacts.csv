customer,opted_out,last_contacted
C0006,no,2026-10-27
C0009,yes,
C0011,no,2026-09-30
C0012,no,2026-11-16
C0016,no,2026-10-20
C0019,no,2026-10-17
C0020,no,2026-12-26
C0021,no,2026-09-14
C0025,yes,2026-09-09
C0026,no,2026-10-24
C0028,no,
C0029,yes,2026-11-06
C0030,no,2026-10-12
C0031,yes,2026-10-08
C0040,no,2026-11-09
C0043,no,2026-10-26
C0044,yes,2026-12-13
C0045,yes,
C0046,no,2026-10-03
C0047,no,2026-10-29
C0049,yes,2026-11-19
C0050,yes,2026-10-09
C0052,yes,
C0062,yes,2026-12-27
C0067,no,2026-11-07
C0068,no,2026-10-26
C0071,no,2026-09-07
C0076,no,2026-09-14
C0080,no,2026-10-17
C0081,no,2026-12-17
C0083,no,2026-11-19
C0084,no,
C0086,no,
C0088,yes,
C0089,no,2026-12-21
C0090,no,2026-10-27
C0091,no,2026-10-10
C0096,no,
C0099,no,2026-12-10
