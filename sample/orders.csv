customer,date,amount
C0022,2025-01-09,47.96
C0031,2025-01-10,46.53
C0031,2025-01-27,34.80
C0063,2025-01-27,12.99
C0057,2025-01-28,20.88
C0063,2025-02-11,18.39
C0004,2025-02-18,16.08
C0031,2025-02-18,41.93
C0023,2025-02-21,24.83
C0026,2025-02-22,14.93
C0031,2025-03-09,46.98
C0046,2025-03-11,17.84
C0020,2025-03-13,64.05
C0091,2025-03-16,14.73
C0023,2025-03-24,22.99
C0008,2025-03-25,47.06
C0023,2025-03-26,20.28
C0042,2025-03-28,32.10
C0008,2025-03-29,33.51
C0047,2025-04-02,21.35
C0048,2025-04-02,20.27
C0062,2025-04-03,34.79
C0001,2025-04-07,54.78
C0078,2025-04-07,30.13
C0078,2025-04-09,12.39
C0031,2025-04-12,18.13
C0002,2025-04-13,8.71
C0031,2025-04-13,39.47
C0076,2025-04-21,29.46
C0026,2025-04-22,20.57
C0008,2025-04-25,19.69
C0091,2025-04-25,9.64
C0008,2025-04-29,36.09
C0029,2025-04-29,32.41
C0057,2025-04-30,23.14
C0078,2025-04-30,16.72
C0026,2025-05-07,14.98
C0078,2025-05-10,29.06
C0020,2025-05-11,66.09
C0002,2025-05-17,7.88
C0023,2025-05-18,24.50
C0057,2025-05-18,21.26
C0046,2025-05-20,30.20
C0048,2025-05-21,30.15
C0059,2025-05-22,24.10
C0022,2025-05-23,38.59
C0022,2025-05-27,69.15
C0046,2025-05-27,13.29
C0055,2025-05-30,24.90
C0001,2025-06-01,61.41
C0010,2025-06-03,52.88
C0055,2025-06-05,37.71
C0062,2025-06-07,45.48
C0002,2025-06-08,15.38
C0010,2025-06-08,21.61
C0029,2025-06-09,61.78
C0059,2025-06-09,19.77
C0006,2025-06-10,18.69
C0029,2025-06-10,23.21
C0009,2025-06-12,32.67
C0068,2025-06-15,130.86
C0048,2025-06-16,13.44
C0002,2025-06-17,16.89
C0015,2025-06-19,55.58
C0002,2025-06-24,13.81
C0067,2025-06-24,11.32
C0070,2025-06-25,28.09
C0004,2025-06-26,28.69
C0068,2025-06-29,119.64
C0057,2025-07-01,25.63
C0059,2025-07-03,10.05
C0009,2025-07-06,23.06
C0023,2025-07-07,19.14
C0093,2025-07-07,11.88
C0070,2025-07-09,20.59
C0070,2025-07-10,11.97
C0062,2025-07-11,46.16
C0010,2025-07-13,28.26
C0081,2025-07-14,10.02
C0010,2025-07-15,50.23
C0070,2025-07-15,29.34
C0068,2025-07-17,71.85
C0010,2025-07-20,49.97
C0057,2025-07-23,30.82
C0002,2025-07-26,12.76
C0002,2025-07-26,9.43
C0059,2025-07-26,20.42
C0029,2025-07-27,26.09
C0068,2025-07-28,136.54
C0059,2025-07-29,15.47
C0009,2025-07-30,20.85
C0023,2025-07-31,26.50
C0083,2025-08-01,28.95
C0079,2025-08-02,28.74
C0089,2025-08-02,11.46
C0095,2025-08-04,13.27
C0002,2025-08-05,8.54
C0009,2025-08-05,15.76
C0051,2025-08-05,23.56
C0009,2025-08-06,13.41
C0059,2025-08-07,23.50
C0055,2025-08-08,33.68
C0068,2025-08-08,84.06
C0070,2025-08-08,19.28
C0009,2025-08-09,28.80
C0062,2025-08-11,49.91
C0009,2025-08-13,14.78
C0065,2025-08-13,13.97
C0068,2025-08-13,97.60
C0097,2025-08-13,30.51
C0077,2025-08-17,38.64
C0079,2025-08-17,29.80
C0089,2025-08-20,16.14
C0010,2025-08-22,47.75
C0097,2025-08-24,13.26
C0002,2025-08-26,14.91
C0065,2025-08-27,22.77
C0093,2025-08-29,29.31
C0051,2025-08-30,33.81
C0059,2025-09-01,9.84
C0002,2025-09-05,12.80
C0030,2025-09-05,12.02
C0030,2025-09-05,28.11
C0068,2025-09-05,96.56
C0010,2025-09-07,24.15
C0030,2025-09-08,28.82
C0010,2025-09-09,43.27
C0093,2025-09-11,20.79
C0093,2025-09-12,15.07
C0098,2025-09-12,7.39
C0010,2025-09-13,20.10
C0055,2025-09-13,27.11
C0023,2025-09-15,13.63
C0065,2025-09-15,21.92
C0052,2025-09-16,33.08
C0065,2025-09-16,18.01
C0093,2025-09-16,15.22
C0002,2025-09-17,11.34
C0009,2025-09-17,38.60
C0002,2025-09-18,6.90
C0098,2025-09-18,5.17
C0009,2025-09-19,29.35
C0093,2025-09-20,28.65
C0029,2025-09-21,66.27
C0062,2025-09-21,27.19
C0093,2025-09-23,19.88
C0011,2025-09-24,27.94
C0009,2025-09-27,31.20
C0095,2025-09-27,35.89
C0071,2025-09-28,33.27
C0009,2025-09-30,27.35
C0059,2025-09-30,18.29
C0095,2025-09-30,36.46
C0027,2025-10-01,22.53
C0009,2025-10-03,15.27
C0023,2025-10-03,26.48
C0052,2025-10-03,12.37
C0075,2025-10-03,31.01
C0010,2025-10-06,37.37
C0022,2025-10-07,66.73
C0026,2025-10-08,8.80
C0065,2025-10-08,18.63
C0030,2025-10-09,12.67
C0068,2025-10-09,53.61
C0067,2025-10-10,17.35
C0001,2025-10-13,42.49
C0019,2025-10-13,35.55
C0071,2025-10-13,30.32
C0052,2025-10-14,14.88
C0093,2025-10-14,21.33
C0098,2025-10-16,9.87
C0030,2025-10-17,11.97
C0053,2025-10-17,50.98
C0093,2025-10-17,25.77
C0065,2025-10-18,15.02
C0068,2025-10-18,71.55
C0070,2025-10-18,29.15
C0091,2025-10-18,10.41
C0097,2025-10-19,27.00
C0023,2025-10-20,16.41
C0036,2025-10-20,14.70
C0095,2025-10-20,35.28
C0006,2025-10-21,34.21
C0093,2025-10-21,15.28
C0089,2025-10-24,11.95
C0023,2025-10-25,18.59
C0060,2025-10-26,21.80
C0061,2025-10-27,18.72
C0042,2025-10-28,21.95
C0006,2025-10-29,31.32
C0061,2025-10-29,23.13
C0071,2025-10-30,19.97
C0010,2025-11-01,33.95
C0020,2025-11-02,34.36
C0027,2025-11-03,56.86
C0068,2025-11-03,92.77
C0084,2025-11-03,35.52
C0098,2025-11-05,15.18
C0029,2025-11-06,45.45
C0010,2025-11-07,27.00
C0065,2025-11-07,24.44
C0016,2025-11-09,11.24
C0036,2025-11-10,26.14
C0044,2025-11-10,60.75
C0061,2025-11-11,21.25
C0071,2025-11-11,27.66
C0019,2025-11-12,26.65
C0009,2025-11-13,24.89
C0052,2025-11-13,18.80
C0012,2025-11-15,15.69
C0068,2025-11-15,67.39
C0095,2025-11-15,27.47
C0044,2025-11-16,95.26
C0068,2025-11-16,53.21
C0030,2025-11-17,19.75
C0044,2025-11-17,84.11
C0042,2025-11-18,31.53
C0061,2025-11-20,30.41
C0095,2025-11-20,34.67
C0098,2025-11-20,5.85
C0010,2025-11-21,32.65
C0062,2025-11-21,27.59
C0062,2025-11-21,32.90
C0010,2025-11-22,30.45
C0026,2025-11-22,13.94
C0095,2025-11-22,31.35
C0009,2025-11-23,37.83
C0010,2025-11-24,27.04
C0036,2025-11-25,13.47
C0058,2025-11-26,37.29
C0002,2025-11-27,13.88
C0009,2025-11-27,21.72
C0065,2025-11-28,21.16
C0002,2025-11-30,12.72
C0010,2025-12-01,32.09
C0010,2025-12-05,18.07
C0044,2025-12-05,91.32
C0065,2025-12-05,12.13
C0046,2025-12-08,27.61
C0061,2025-12-08,16.00
C0098,2025-12-09,7.57
C0036,2025-12-10,21.23
C0068,2025-12-10,90.68
C0010,2025-12-14,40.92
C0058,2025-12-14,16.23
C0009,2025-12-15,36.59
C0023,2025-12-15,27.94
C0023,2025-12-15,19.53
C0057,2025-12-15,18.68
C0095,2025-12-15,27.73
C0097,2025-12-15,18.78
C0098,2025-12-15,15.11
C0059,2025-12-19,15.23
C0009,2025-12-20,27.42
C0012,2025-12-20,13.79
C0067,2025-12-21,13.80
C0082,2025-12-21,24.32
C0005,2025-12-22,18.17
C0090,2025-12-22,18.91
C0098,2025-12-22,12.47
C0052,2025-12-23,24.02
C0098,2025-12-23,11.22
C0013,2025-12-24,84.02
C0057,2025-12-24,13.10
C0098,2025-12-24,12.91
C0084,2025-12-25,38.77
C0002,2025-12-26,13.20
C0082,2025-12-26,19.70
C0064,2025-12-27,18.79
C0004,2025-12-28,15.00
C0067,2025-12-28,11.72
C0009,2025-12-29,19.57
C0002,2025-12-30,12.87
C0010,2025-12-30,43.86
C0011,2025-12-30,30.58
C0044,2025-12-30,54.91
C0077,2025-12-30,80.05
C0032,2026-01-02,46.20
C0052,2026-01-02,16.24
C0061,2026-01-02,22.36
C0032,2026-01-03,40.55
C0065,2026-01-03,15.40
C0096,2026-01-03,35.34
C0013,2026-01-04,70.48
C0056,2026-01-04,24.05
C0035,2026-01-05,30.81
C0052,2026-01-05,20.70
C0061,2026-01-05,18.34
C0044,2026-01-06,36.45
C0022,2026-01-07,66.62
C0061,2026-01-07,13.46
C0065,2026-01-07,10.22
C0010,2026-01-09,34.86
C0059,2026-01-11,17.51
C0035,2026-01-13,31.30
C0056,2026-01-13,25.37
C0062,2026-01-13,21.71
C0002,2026-01-14,12.18
C0053,2026-01-14,36.51
C0057,2026-01-15,25.43
C0010,2026-01-16,37.77
C0013,2026-01-17,45.16
C0059,2026-01-18,8.93
C0006,2026-01-19,22.50
C0059,2026-01-19,16.97
C0062,2026-01-19,25.47
C0012,2026-01-20,14.24
C0001,2026-01-21,33.39
C0030,2026-01-22,16.22
C0001,2026-01-23,63.74
C0090,2026-01-23,15.32
C0055,2026-01-24,31.06
C0057,2026-01-25,29.37
C0062,2026-01-25,35.32
C0086,2026-01-25,37.57
C0044,2026-01-26,86.80
C0058,2026-01-26,27.44
C0002,2026-01-28,18.50
C0018,2026-01-28,63.39
C0035,2026-01-29,23.92
C0056,2026-01-29,22.01
C0012,2026-01-30,20.62
C0020,2026-01-30,71.37
C0036,2026-01-30,10.92
C0086,2026-01-30,34.77
C0013,2026-01-31,45.84
C0030,2026-01-31,12.82
C0012,2026-02-02,23.74
C0054,2026-02-02,9.51
C0056,2026-02-02,33.46
C0021,2026-02-03,39.71
C0030,2026-02-03,14.99
C0011,2026-02-04,46.80
C0020,2026-02-04,69.31
C0056,2026-02-04,24.81
C0061,2026-02-04,18.55
C0035,2026-02-05,25.67
C0090,2026-02-07,33.56
C0032,2026-02-08,25.37
C0055,2026-02-08,26.00
C0023,2026-02-10,10.91
C0065,2026-02-10,15.87
C0030,2026-02-11,10.53
C0052,2026-02-11,16.72
C0083,2026-02-12,21.43
C0090,2026-02-12,17.23
C0018,2026-02-14,31.04
C0044,2026-02-17,78.86
C0052,2026-02-17,23.70
C0019,2026-02-18,34.20
C0052,2026-02-18,27.53
C0089,2026-02-18,11.19
C0098,2026-02-18,8.63
C0010,2026-02-19,27.61
C0055,2026-02-19,35.52
C0090,2026-02-19,33.18
C0010,2026-02-20,20.36
C0052,2026-02-20,24.62
C0012,2026-02-22,25.03
C0057,2026-02-22,23.17
C0058,2026-02-22,24.02
C0060,2026-02-22,17.33
C0006,2026-02-24,26.25
C0060,2026-02-24,18.48
C0020,2026-02-25,78.36
C0035,2026-02-25,25.74
C0044,2026-02-25,98.66
C0073,2026-02-25,67.28
C0074,2026-02-26,8.83
C0098,2026-02-26,5.15
C0046,2026-02-27,19.04
C0028,2026-02-28,41.41
C0023,2026-03-02,20.41
C0056,2026-03-03,30.82
C0006,2026-03-04,32.68
C0055,2026-03-05,39.53
C0061,2026-03-05,26.86
C0059,2026-03-07,10.64
C0074,2026-03-07,6.73
C0055,2026-03-08,19.92
C0067,2026-03-09,6.63
C0058,2026-03-10,42.93
C0072,2026-03-10,42.92
C0055,2026-03-11,18.27
C0036,2026-03-12,12.62
C0052,2026-03-13,19.98
C0023,2026-03-14,28.16
C0061,2026-03-16,27.42
C0056,2026-03-18,20.16
C0052,2026-03-19,29.19
C0098,2026-03-19,9.44
C0074,2026-03-20,9.16
C0092,2026-03-20,20.38
C0010,2026-03-21,23.49
C0028,2026-03-22,53.30
C0051,2026-03-22,46.98
C0053,2026-03-22,44.00
C0051,2026-03-24,32.75
C0072,2026-03-24,65.42
C0044,2026-03-25,93.88
C0012,2026-03-26,20.74
C0056,2026-03-26,24.69
C0098,2026-03-27,9.03
C0069,2026-03-28,25.17
C0017,2026-03-29,27.58
C0051,2026-03-29,22.17
C0056,2026-03-29,26.07
C0067,2026-03-29,8.01
C0056,2026-03-30,25.34
C0012,2026-03-31,23.83
C0045,2026-03-31,53.60
C0097,2026-03-31,18.92
C0045,2026-04-01,46.77
C0062,2026-04-01,37.60
C0020,2026-04-02,49.79
C0044,2026-04-02,50.58
C0061,2026-04-02,18.45
C0052,2026-04-03,29.58
C0022,2026-04-05,29.66
C0056,2026-04-05,34.41
C0087,2026-04-05,14.07
C0036,2026-04-06,23.40
C0098,2026-04-07,8.60
C0098,2026-04-09,7.79
C0032,2026-04-12,47.67
C0015,2026-04-16,58.09
C0087,2026-04-16,6.53
C0056,2026-04-17,17.98
C0098,2026-04-17,5.60
C0098,2026-04-17,11.08
C0012,2026-04-18,24.07
C0010,2026-04-19,28.91
C0035,2026-04-19,39.71
C0086,2026-04-19,52.45
C0099,2026-04-19,29.85
C0025,2026-04-21,37.45
C0092,2026-04-21,11.44
C0030,2026-04-22,15.42
C0052,2026-04-22,26.41
C0099,2026-04-22,27.27
C0056,2026-04-23,31.76
C0069,2026-04-23,33.33
C0077,2026-04-23,52.64
C0020,2026-04-25,63.74
C0087,2026-04-25,8.35
C0020,2026-04-26,54.08
C0032,2026-04-27,28.92
C0065,2026-04-29,12.25
C0017,2026-05-01,39.05
C0035,2026-05-02,25.64
C0018,2026-05-03,60.84
C0035,2026-05-04,47.40
C0059,2026-05-07,9.48
C0032,2026-05-08,43.72
C0038,2026-05-09,45.02
C0038,2026-05-10,28.77
C0087,2026-05-11,6.01
C0087,2026-05-11,10.39
C0099,2026-05-11,41.55
C0003,2026-05-12,23.40
C0003,2026-05-12,18.53
C0010,2026-05-15,31.04
C0098,2026-05-15,11.52
C0003,2026-05-16,19.60
C0007,2026-05-16,44.17
C0025,2026-05-16,65.60
C0028,2026-05-16,39.88
C0087,2026-05-17,14.10
C0098,2026-05-18,15.16
C0022,2026-05-22,69.76
C0030,2026-05-22,25.21
C0098,2026-05-22,11.07
C0007,2026-05-23,37.48
C0038,2026-05-23,31.59
C0056,2026-05-24,40.25
C0098,2026-05-24,12.38
C0056,2026-05-25,41.03
C0003,2026-05-26,18.72
C0003,2026-05-27,18.73
C0025,2026-05-28,63.24
C0038,2026-05-28,50.05
C0065,2026-05-28,10.37
C0043,2026-05-29,53.33
C0099,2026-05-29,23.32
C0033,2026-05-30,36.74
C0046,2026-05-31,34.50
C0025,2026-06-01,31.45
C0037,2026-06-01,40.38
C0069,2026-06-02,16.29
C0083,2026-06-02,30.64
C0010,2026-06-03,38.98
C0032,2026-06-03,21.70
C0032,2026-06-06,34.12
C0033,2026-06-06,41.68
C0050,2026-06-07,21.55
C0038,2026-06-08,50.38
C0098,2026-06-09,14.36
C0098,2026-06-09,14.50
C0018,2026-06-10,64.73
C0034,2026-06-10,10.98
C0034,2026-06-11,15.56
C0038,2026-06-11,22.23
C0065,2026-06-11,12.35
C0098,2026-06-11,8.39
C0059,2026-06-12,17.09
C0080,2026-06-15,19.38
C0059,2026-06-16,17.33
C0085,2026-06-16,19.62
C0098,2026-06-16,12.92
C0039,2026-06-17,31.80
C0042,2026-06-18,17.97
C0067,2026-06-18,9.92
C0052,2026-06-20,20.98
C0069,2026-06-20,20.20
C0080,2026-06-20,12.84
C0066,2026-06-21,32.79
C0038,2026-06-22,38.52
C0062,2026-06-22,23.84
C0098,2026-06-22,14.61
C0056,2026-06-23,17.30
C0003,2026-06-24,9.49
C0034,2026-06-24,17.03
C0056,2026-06-24,17.69
C0003,2026-06-25,24.38
C0014,2026-06-25,16.08
C0034,2026-06-25,13.76
C0085,2026-06-27,11.18
C0045,2026-06-28,54.42
C0052,2026-06-28,27.66
C0051,2026-06-29,25.50
C0098,2026-06-29,8.65
C0062,2026-06-30,43.26
C0065,2026-07-01,16.95
C0080,2026-07-02,20.72
C0032,2026-07-03,46.96
C0042,2026-07-03,35.20
C0087,2026-07-03,13.91
C0099,2026-07-03,29.80
C0010,2026-07-04,52.00
C0014,2026-07-06,13.07
C0010,2026-07-07,26.73
C0032,2026-07-07,36.46
C0056,2026-07-07,33.56
C0080,2026-07-07,11.98
C0003,2026-07-09,13.92
C0056,2026-07-09,23.97
C0066,2026-07-09,17.26
C0020,2026-07-10,30.92
C0034,2026-07-11,8.40
C0056,2026-07-11,27.83
C0100,2026-07-11,112.19
C0040,2026-07-12,13.75
C0088,2026-07-12,13.19
C0025,2026-07-13,42.10
C0032,2026-07-13,38.11
C0034,2026-07-13,20.14
C0062,2026-07-13,24.14
C0098,2026-07-14,10.06
C0067,2026-07-15,15.97
C0049,2026-07-16,18.81
C0053,2026-07-16,41.25
C0065,2026-07-16,23.17
C0094,2026-07-17,40.42
C0010,2026-07-18,44.79
C0088,2026-07-18,15.92
C0098,2026-07-18,7.28
C0038,2026-07-19,36.03
C0041,2026-07-19,33.76
C0096,2026-07-19,35.77
C0038,2026-07-21,53.69
C0041,2026-07-22,21.40
C0089,2026-07-22,14.65
C0050,2026-07-23,29.11
C0060,2026-07-23,9.21
C0049,2026-07-24,17.50
C0099,2026-07-24,25.43
C0003,2026-07-25,12.20
C0049,2026-07-25,17.27
C0098,2026-07-25,8.39
C0034,2026-07-26,19.56
C0003,2026-07-27,13.46
C0022,2026-07-27,58.27
C0032,2026-07-27,24.51
C0058,2026-07-27,31.01
C0087,2026-07-27,14.40
C0088,2026-07-29,18.52
C0040,2026-07-31,19.51
C0014,2026-08-01,19.73
C0056,2026-08-01,16.46
C0086,2026-08-01,39.89
C0098,2026-08-01,9.42
C0020,2026-08-02,65.06
C0043,2026-08-02,55.31
C0046,2026-08-02,13.91
C0010,2026-08-03,43.35
C0012,2026-08-04,20.14
C0077,2026-08-04,68.48
C0099,2026-08-04,33.17
C0069,2026-08-05,30.67
C0062,2026-08-06,43.39
C0003,2026-08-07,20.46
C0045,2026-08-07,58.20
C0020,2026-08-08,68.33
C0040,2026-08-08,16.61
C0049,2026-08-08,10.43
C0056,2026-08-08,17.94
C0098,2026-08-08,6.99
C0041,2026-08-09,22.06
C0053,2026-08-09,30.69
C0062,2026-08-09,19.13
C0056,2026-08-10,38.90
C0056,2026-08-10,27.22
C0028,2026-08-11,66.63
C0051,2026-08-11,49.83
C0018,2026-08-12,35.47
C0055,2026-08-12,29.13
C0087,2026-08-12,6.10
C0010,2026-08-13,23.68
C0049,2026-08-13,14.42
C0010,2026-08-14,52.75
C0098,2026-08-14,10.10
C0053,2026-08-15,45.11
C0059,2026-08-15,12.30
C0059,2026-08-15,17.86
C0083,2026-08-18,15.42
C0098,2026-08-18,5.15
C0024,2026-08-19,25.16
C0026,2026-08-19,18.30
C0038,2026-08-19,29.68
C0039,2026-08-19,26.45
C0003,2026-08-20,17.75
C0025,2026-08-20,70.32
C0030,2026-08-22,17.48
C0098,2026-08-22,14.70
C0003,2026-08-23,15.03
C0098,2026-08-24,10.22
C0003,2026-08-26,13.42
C0010,2026-08-27,27.34
C0052,2026-08-27,22.75
C0056,2026-08-28,34.03
C0011,2026-08-29,58.27
C0038,2026-08-30,58.05
C0024,2026-08-31,33.83
C0012,2026-09-01,11.68
C0026,2026-09-01,12.66
C0034,2026-09-01,14.80
C0052,2026-09-03,15.33
C0062,2026-09-03,40.73
C0034,2026-09-04,9.70
C0059,2026-09-04,15.06
C0062,2026-09-04,48.72
C0042,2026-09-05,34.91
C0052,2026-09-05,20.87
C0038,2026-09-06,31.57
C0094,2026-09-07,34.71
C0098,2026-09-07,8.20
C0098,2026-09-07,11.52
C0058,2026-09-09,21.09
C0098,2026-09-09,11.55
C0045,2026-09-10,41.69
C0059,2026-09-10,20.39
C0017,2026-09-11,32.58
C0040,2026-09-11,36.11
C0053,2026-09-11,42.36
C0049,2026-09-12,21.99
C0080,2026-09-13,18.21
C0043,2026-09-15,26.19
C0088,2026-09-15,19.17
C0028,2026-09-16,34.92
C0014,2026-09-17,15.19
C0056,2026-09-17,14.10
C0056,2026-09-18,36.84
C0038,2026-09-20,54.17
C0088,2026-09-21,17.05
C0094,2026-09-21,44.60
C0094,2026-09-23,39.97
C0098,2026-09-26,14.49
C0038,2026-09-27,23.77
C0098,2026-09-27,13.21
C0049,2026-09-28,8.84
C0012,2026-09-29,18.07
C0041,2026-09-29,36.40
C0062,2026-09-30,23.21
C0098,2026-09-30,8.86
C0030,2026-10-01,20.40
C0033,2026-10-01,14.69
C0056,2026-10-01,36.66
C0056,2026-10-02,25.13
C0003,2026-10-04,26.11
C0041,2026-10-04,39.26
C0098,2026-10-04,12.00
C0041,2026-10-06,25.94
C0098,2026-10-06,9.99
C0099,2026-10-06,42.72
C0034,2026-10-07,19.46
C0065,2026-10-07,12.96
C0049,2026-10-08,23.06
C0060,2026-10-08,20.20
C0062,2026-10-08,37.10
C0067,2026-10-08,16.83
C0089,2026-10-08,16.36
C0012,2026-10-09,18.78
C0010,2026-10-10,22.76
C0049,2026-10-11,13.29
C0059,2026-10-11,21.29
C0038,2026-10-12,59.94
C0056,2026-10-13,41.70
C0088,2026-10-13,20.13
C0089,2026-10-14,17.49
C0100,2026-10-15,64.28
C0083,2026-10-16,11.56
C0026,2026-10-19,14.34
C0062,2026-10-19,28.48
C0049,2026-10-20,21.28
C0062,2026-10-20,17.12
C0065,2026-10-20,22.22
C0091,2026-10-20,7.81
C0056,2026-10-22,32.57
C0098,2026-10-23,8.72
C0098,2026-10-23,7.13
C0030,2026-10-24,19.14
C0042,2026-10-24,44.82
C0041,2026-10-25,14.56
C0056,2026-10-25,23.69
C0098,2026-10-25,12.25
C0030,2026-10-26,21.85
C0052,2026-10-27,25.82
C0017,2026-10-29,23.96
C0025,2026-10-29,38.19
C0053,2026-10-29,47.23
C0098,2026-10-29,9.26
C0098,2026-10-29,14.62
C0098,2026-10-29,6.64
C0050,2026-10-30,20.06
C0056,2026-10-30,24.23
C0018,2026-10-31,37.78
C0028,2026-10-31,34.15
C0055,2026-10-31,24.64
C0014,2026-11-01,29.89
C0024,2026-11-01,20.65
C0056,2026-11-01,15.78
C0056,2026-11-01,32.64
C0010,2026-11-05,41.30
C0026,2026-11-05,19.26
C0088,2026-11-05,9.57
C0020,2026-11-06,42.42
C0025,2026-11-06,40.55
C0032,2026-11-06,27.92
C0012,2026-11-07,24.57
C0050,2026-11-09,29.13
C0056,2026-11-09,29.80
C0049,2026-11-10,17.50
C0098,2026-11-10,6.50
C0003,2026-11-11,12.92
C0003,2026-11-11,26.01
C0033,2026-11-11,35.00
C0025,2026-11-12,64.50
C0041,2026-11-12,38.18
C0010,2026-11-13,50.73
C0098,2026-11-13,15.06
C0094,2026-11-14,24.27
C0099,2026-11-14,42.57
C0067,2026-11-15,8.27
C0098,2026-11-15,14.91
C0049,2026-11-16,9.63
C0049,2026-11-16,11.97
C0003,2026-11-19,16.51
C0010,2026-11-19,46.40
C0060,2026-11-19,14.81
C0069,2026-11-19,16.06
C0020,2026-11-20,55.80
C0011,2026-11-21,53.61
C0010,2026-11-22,29.40
C0052,2026-11-23,33.44
C0056,2026-11-23,36.81
C0041,2026-11-24,32.04
C0055,2026-11-24,38.06
C0025,2026-11-25,44.88
C0038,2026-11-26,41.76
C0038,2026-11-27,58.85
C0047,2026-11-27,14.03
C0067,2026-11-27,6.89
C0038,2026-11-28,38.77
C0056,2026-11-28,35.89
C0098,2026-11-30,10.62
C0100,2026-11-30,74.93
C0041,2026-12-02,40.56
C0099,2026-12-03,24.35
C0014,2026-12-04,16.64
C0041,2026-12-04,17.35
C0088,2026-12-04,11.38
C0098,2026-12-04,12.46
C0041,2026-12-05,21.11
C0088,2026-12-05,11.37
C0041,2026-12-06,40.26
C0043,2026-12-06,31.55
C0032,2026-12-07,41.86
C0077,2026-12-07,83.87
C0030,2026-12-08,19.92
C0059,2026-12-08,13.75
C0020,2026-12-09,67.75
C0014,2026-12-10,29.31
C0060,2026-12-10,15.66
C0088,2026-12-10,12.04
C0077,2026-12-11,30.20
C0033,2026-12-12,25.22
C0038,2026-12-12,34.52
C0052,2026-12-12,16.03
C0040,2026-12-13,30.30
C0056,2026-12-14,33.36
C0053,2026-12-15,42.94
C0077,2026-12-18,34.42
C0038,2026-12-19,62.95
C0077,2026-12-21,45.79
C0066,2026-12-22,31.81
C0067,2026-12-22,11.31
C0065,2026-12-23,23.29
C0098,2026-12-24,11.90
C0010,2026-12-25,51.98
C0014,2026-12-25,16.42
C0003,2026-12-27,20.15
C0042,2026-12-27,35.10
C0098,2026-12-27,13.09
C0052,2026-12-28,23.33
C0055,2026-12-29,38.79
C0022,2026-12-30,53.45
C0043,2026-12-31,40.92
C0043,2026-12-31,49.49
