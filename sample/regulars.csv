customer,date,amount
c1,2025-11-27,40
c3,2025-11-24,40
c4,2026-07-06,40
c5,2025-12-25,40
c5,2025-12-26,40
c5,2026-01-02,40
c5,2026-01-25,40
c5,2026-02-01,40
c5,2026-02-06,40
c5,2026-02-12,40
c5,2026-02-13,40
c5,2026-02-15,40
c5,2026-02-23,40
c5,2026-03-04,40
c5,2026-03-09,40
c5,2026-03-12,40
c5,2026-03-13,40
c5,2026-04-01,40
c5,2026-04-03,40
c5,2026-04-04,40
c5,2026-04-15,40
c5,2026-05-26,40
c5,2026-05-31,40
c5,2026-06-02,40
c5,2026-06-04,40
c5,2026-06-07,40
c5,2026-06-11,40
c5,2026-06-16,40
c5,2026-06-22,40
c5,2026-07-01,40
c5,2026-07-08,40
c5,2026-07-12,40
c5,2026-07-13,40
c5,2026-08-05,40
c5,2026-09-01,40
c5,2026-09-08,40
c5,2026-10-01,40
c6,2026-07-12,40
c8,2026-07-07,40
c8,2026-09-13,40
c9,2025-12-07,40
c11,2025-11-18,40
c11,2025-12-01,40
c11,2025-12-28,40
c11,2026-01-03,40
c11,2026-01-06,40
c11,2026-01-08,40
c11,2026-01-09,40
c11,2026-01-23,40
c11,2026-02-12,40
c11,2026-02-20,40
c11,2026-02-23,40
c11,2026-02-24,40
c11,2026-02-25,40
c11,2026-02-27,40
c11,2026-03-21,40
c11,2026-05-31,40
c11,2026-06-03,40
c11,2026-06-15,40
c11,2026-06-28,40
c11,2026-07-13,40
c11,2026-07-14,40
c11,2026-07-31,40
c11,2026-08-07,40
c11,2026-09-03,40
c11,2026-09-15,40
c11,2026-09-29,40
c13,2026-02-28,40
c14,2026-09-17,40
c17,2026-07-04,40
c19,2026-08-21,40
c20,2026-08-10,40
c21,2026-09-22,40
c22,2026-04-08,40
c23,2025-12-06,40
c26,2025-10-07,40
c28,2026-08-10,40
c29,2026-04-24,40
c29,2026-04-28,40
c29,2026-05-24,40
c29,2026-07-31,40
c29,2026-09-12,40
c30,2025-10-13,40
c31,2026-06-06,40
c32,2026-09-10,40
c33,2026-07-08,40
c33,2026-07-09,40
c33,2026-07-11,40
c33,2026-07-18,40
c33,2026-07-19,40
c33,2026-07-22,40
c33,2026-07-31,40
c33,2026-09-03,40
c33,2026-09-05,40
c33,2026-09-08,40
c33,2026-09-10,40
c33,2026-09-12,40
c33,2026-09-18,40
c33,2026-09-19,40
c33,2026-09-23,40
c33,2026-09-26,40
c33,2026-09-30,40
c34,2026-07-09,40
c35,2026-03-05,40
c35,2026-03-06,40
c35,2026-03-27,40
c35,2026-04-22,40
c35,2026-06-04,40
c35,2026-06-22,40
c35,2026-07-19,40
c35,2026-07-28,40
c35,2026-08-01,40
c35,2026-08-08,40
c35,2026-09-02,40
c35,2026-09-03,40
c35,2026-09-24,40
c36,2025-10-07,40
c36,2025-10-17,40
c36,2025-11-24,40
c36,2025-12-08,40
c36,2026-01-27,40
c36,2026-07-17,40
c36,2026-09-06,40
c36,2026-09-21,40
c39,2026-04-23,40
c40,2026-08-06,40
c41,2026-07-07,40
c42,2025-11-18,40
c42,2025-11-22,40
c42,2025-12-12,40
c42,2026-05-24,40
c42,2026-05-31,40
c42,2026-06-14,40
c42,2026-06-23,40
c42,2026-07-12,40
c42,2026-07-31,40
c42,2026-09-03,40
c42,2026-09-06,40
c42,2026-09-19,40
c42,2026-09-22,40
c43,2026-08-14,40
c45,2026-09-21,40
c46,2026-03-01,40
c47,2026-03-18,40
c50,2026-08-06,40
c51,2025-11-22,40
c51,2025-12-11,40
c51,2025-12-18,40
c51,2025-12-20,40
c51,2025-12-30,40
c51,2026-01-02,40
c51,2026-01-07,40
c51,2026-01-26,40
c51,2026-02-20,40
c51,2026-03-13,40
c51,2026-03-19,40
c51,2026-04-15,40
c51,2026-04-29,40
c51,2026-06-07,40
c51,2026-06-20,40
c51,2026-06-26,40
c51,2026-07-05,40
c51,2026-07-07,40
c51,2026-07-20,40
c51,2026-07-26,40
c51,2026-08-21,40
c51,2026-08-29,40
c51,2026-09-06,40
c51,2026-09-08,40
c51,2026-09-12,40
c53,2026-03-13,40
c55,2026-02-22,40
c55,2026-03-07,40
c55,2026-03-12,40
c55,2026-03-23,40
c55,2026-03-25,40
c55,2026-03-27,40
c55,2026-04-10,40
c55,2026-05-11,40
c55,2026-06-13,40
c55,2026-06-20,40
c55,2026-07-06,40
c55,2026-07-07,40
c55,2026-07-23,40
c55,2026-08-11,40
c55,2026-08-21,40
c55,2026-08-24,40
c55,2026-09-28,40
c55,2026-09-29,40
c55,2026-09-30,40
c56,2026-07-26,40
c56,2026-08-18,40
c56,2026-08-25,40
c57,2026-06-10,40
c58,2026-06-04,40
c58,2026-06-12,40
c58,2026-07-04,40
c58,2026-07-26,40
c58,2026-08-01,40
c58,2026-08-11,40
c58,2026-08-14,40
c59,2026-02-17,40
c60,2026-05-02,40
c60,2026-05-17,40
c60,2026-07-05,40
c60,2026-07-24,40
c60,2026-07-25,40
c60,2026-08-12,40
c60,2026-10-02,40
c61,2026-08-19,40
c65,2026-06-21,40
c67,2026-09-09,40
c70,2025-12-09,40
c71,2025-12-28,40
c72,2025-12-28,40
c73,2026-01-20,40
c73,2026-05-25,40
c73,2026-08-15,40
c73,2026-08-30,40
c74,2026-03-17,40
c76,2026-07-19,40
c77,2026-02-04,40
c77,2026-03-04,40
c77,2026-06-21,40
c77,2026-09-21,40
c77,2026-09-26,40
c78,2026-04-06,40
c80,2026-03-07,40
c80,2026-03-30,40
c80,2026-07-12,40
c80,2026-08-21,40
c81,2026-04-26,40
c81,2026-06-14,40
c81,2026-08-03,40
c81,2026-09-03,40
c81,2026-09-11,40
c83,2026-03-17,40
c84,2026-04-15,40
c85,2026-03-08,40
c85,2026-03-09,40
c85,2026-03-10,40
c85,2026-03-11,40
c85,2026-03-16,40
c85,2026-03-20,40
c85,2026-04-02,40
c85,2026-04-03,40
c85,2026-04-05,40
c85,2026-04-10,40
c85,2026-04-11,40
c85,2026-04-14,40
c85,2026-04-18,40
c85,2026-04-19,40
c85,2026-04-21,40
c85,2026-04-22,40
c85,2026-04-28,40
c85,2026-04-30,40
c85,2026-05-01,40
c85,2026-05-03,40
c85,2026-05-04,40
c85,2026-05-07,40
c85,2026-05-10,40
c85,2026-05-14,40
c85,2026-05-20,40
c85,2026-05-22,40
c85,2026-05-27,40
c85,2026-05-31,40
c85,2026-06-07,40
c85,2026-06-08,40
c85,2026-06-09,40
c85,2026-06-20,40
c85,2026-06-22,40
c85,2026-06-24,40
c85,2026-06-25,40
c85,2026-06-29,40
c85,2026-06-30,40
c85,2026-07-02,40
c85,2026-07-04,40
c85,2026-07-09,40
c85,2026-07-13,40
c85,2026-07-14,40
c85,2026-07-16,40
c85,2026-07-17,40
c85,2026-07-25,40
c85,2026-07-30,40
c85,2026-07-31,40
c85,2026-08-01,40
c85,2026-08-07,40
c85,2026-08-13,40
c85,2026-08-15,40
c85,2026-08-18,40
c85,2026-08-21,40
c85,2026-08-22,40
c85,2026-08-30,40
c85,2026-09-06,40
c85,2026-09-14,40
c85,2026-09-21,40
c85,2026-09-23,40
c85,2026-09-25,40
c85,2026-09-27,40
c85,2026-09-29,40
c85,2026-10-01,40
c87,2026-06-16,40
c89,2025-10-09,40
c91,2026-09-28,40
c97,2025-11-26,40
c99,2026-02-28,40
c99,2026-03-02,40
c99,2026-03-05,40
c99,2026-09-10,40
c102,2026-09-30,40
c105,2026-06-04,40
c106,2026-03-19,40
c108,2025-10-09,40
c108,2025-12-16,40
c108,2026-01-12,40
c108,2026-01-17,40
c108,2026-02-03,40
c108,2026-02-16,40
c108,2026-02-22,40
c108,2026-05-15,40
c108,2026-07-08,40
c108,2026-07-30,40
c108,2026-08-18,40
c109,2025-12-15,40
c109,2025-12-18,40
c109,2026-02-24,40
c109,2026-04-09,40
c109,2026-04-16,40
c109,2026-04-27,40
c109,2026-06-22,40
c109,2026-09-06,40
c109,2026-09-08,40
c110,2025-10-17,40
c110,2026-04-18,40
c110,2026-08-16,40
c111,2026-01-15,40
c111,2026-04-18,40
c111,2026-04-20,40
c111,2026-05-12,40
c111,2026-05-17,40
c111,2026-07-10,40
c111,2026-07-23,40
c111,2026-08-11,40
c111,2026-09-10,40
c111,2026-10-02,40
c112,2026-01-04,40
c114,2026-09-17,40
c115,2026-08-26,40
c115,2026-08-31,40
c116,2026-07-18,40
c119,2026-02-01,40
c119,2026-03-21,40
c119,2026-03-23,40
c119,2026-06-01,40
c119,2026-06-18,40
c119,2026-07-22,40
c119,2026-09-13,40
c120,2026-09-17,40
c120,2026-09-22,40
c120,2026-09-30,40
c121,2025-10-03,40
c121,2026-08-17,40
c122,2025-10-13,40
c123,2026-04-06,40
c123,2026-05-25,40
c123,2026-07-04,40
c123,2026-08-21,40
c123,2026-09-12,40
c123,2026-09-17,40
c125,2025-10-09,40
c126,2026-03-04,40
c127,2025-12-05,40
c127,2025-12-18,40
c127,2026-01-09,40
c127,2026-01-16,40
c127,2026-01-17,40
c127,2026-01-18,40
c127,2026-01-20,40
c127,2026-01-22,40
c127,2026-02-12,40
c127,2026-02-15,40
c127,2026-02-22,40
c127,2026-02-23,40
c127,2026-02-26,40
c127,2026-04-08,40
c127,2026-04-25,40
c127,2026-05-06,40
c127,2026-05-14,40
c127,2026-05-25,40
c127,2026-06-16,40
c127,2026-07-01,40
c127,2026-07-26,40
c127,2026-08-04,40
c127,2026-08-05,40
c127,2026-08-07,40
c127,2026-08-22,40
c127,2026-09-01,40
c127,2026-09-06,40
c127,2026-09-09,40
c127,2026-09-11,40
c127,2026-09-20,40
c127,2026-09-23,40
c128,2026-09-13,40
c129,2025-11-03,40
c129,2026-04-01,40
c130,2026-10-01,40
c131,2026-04-18,40
c133,2026-06-17,40
c133,2026-06-18,40
c133,2026-06-27,40
c133,2026-06-30,40
c133,2026-07-12,40
c133,2026-07-31,40
c133,2026-09-07,40
c133,2026-09-14,40
c133,2026-09-29,40
c134,2026-06-13,40
c135,2026-01-13,40
c137,2026-01-06,40
c138,2026-01-15,40
c139,2025-10-21,40
c142,2026-04-03,40
c143,2026-03-26,40
c143,2026-04-14,40
c143,2026-05-01,40
c143,2026-05-15,40
c143,2026-05-23,40
c143,2026-06-07,40
c143,2026-06-25,40
c143,2026-07-16,40
c143,2026-08-16,40
c143,2026-08-19,40
c143,2026-08-22,40
c144,2026-06-23,40
c144,2026-07-22,40
c144,2026-09-26,40
c145,2026-01-27,40
c145,2026-01-30,40
c145,2026-02-14,40
c145,2026-03-03,40
c145,2026-04-08,40
c145,2026-04-24,40
c145,2026-04-27,40
c145,2026-04-28,40
c145,2026-05-04,40
c145,2026-05-28,40
c145,2026-06-16,40
c145,2026-08-16,40
c145,2026-08-29,40
c145,2026-09-04,40
c145,2026-09-25,40
c146,2026-07-10,40
c146,2026-07-11,40
c147,2026-05-07,40
c150,2026-06-20,40
c151,2026-01-08,40
c151,2026-04-01,40
c151,2026-06-25,40
c151,2026-08-25,40
c151,2026-09-28,40
c153,2026-03-19,40
c154,2026-04-26,40
c155,2025-11-23,40
c156,2026-06-13,40
c157,2026-08-06,40
c158,2026-01-21,40
c158,2026-02-16,40
c158,2026-03-11,40
c158,2026-04-14,40
c158,2026-05-29,40
c158,2026-07-27,40
c158,2026-08-01,40
c158,2026-08-05,40
c158,2026-09-15,40
c159,2026-05-23,40
c159,2026-07-04,40
c159,2026-08-04,40
c159,2026-08-12,40
c159,2026-08-16,40
c161,2026-07-04,40
c163,2025-12-29,40
c163,2026-01-03,40
c163,2026-01-17,40
c163,2026-02-08,40
c163,2026-02-11,40
c163,2026-02-18,40
c163,2026-03-25,40
c163,2026-04-21,40
c163,2026-05-10,40
c163,2026-06-08,40
c163,2026-07-08,40
c163,2026-07-20,40
c163,2026-08-07,40
c163,2026-09-02,40
c163,2026-09-05,40
c163,2026-09-14,40
c163,2026-09-27,40
c165,2025-11-14,40
c166,2026-06-23,40
c167,2026-07-23,40
c168,2025-11-28,40
c169,2026-09-27,40
c171,2026-07-26,40
c172,2026-04-04,40
c172,2026-07-05,40
c172,2026-07-23,40
c174,2026-10-01,40
c177,2026-02-18,40
c177,2026-03-02,40
c177,2026-03-18,40
c177,2026-03-20,40
c177,2026-03-27,40
c177,2026-03-31,40
c177,2026-04-01,40
c177,2026-04-09,40
c177,2026-04-12,40
c177,2026-05-24,40
c177,2026-05-31,40
c177,2026-06-10,40
c177,2026-06-19,40
c177,2026-07-06,40
c177,2026-07-09,40
c177,2026-07-10,40
c177,2026-07-26,40
c177,2026-07-30,40
c177,2026-07-31,40
c177,2026-08-05,40
c177,2026-08-06,40
c177,2026-09-01,40
c177,2026-09-05,40
c177,2026-09-16,40
c177,2026-09-21,40
c177,2026-09-26,40
c179,2026-06-17,40
c179,2026-08-09,40
c179,2026-09-17,40
c179,2026-09-30,40
c181,2026-04-20,40
c182,2026-09-26,40
c183,2026-02-10,40
c183,2026-03-29,40
c183,2026-05-16,40
c183,2026-08-14,40
c184,2026-04-26,40
c185,2026-05-13,40
c185,2026-09-02,40
c185,2026-09-19,40
c190,2026-09-13,40
c192,2026-04-12,40
c192,2026-04-21,40
c192,2026-07-19,40
c192,2026-08-08,40
c195,2025-11-20,40
c197,2026-03-25,40
c197,2026-05-11,40
c197,2026-05-19,40
c197,2026-07-10,40
c197,2026-07-17,40
c199,2026-01-11,40
c199,2026-02-23,40
c199,2026-02-26,40
c199,2026-04-15,40
c199,2026-08-03,40
c199,2026-09-14,40
c200,2025-10-03,40
c200,2025-10-04,40
c200,2025-10-06,40
c200,2025-10-19,40
c200,2025-10-27,40
c200,2025-10-28,40
c200,2025-11-17,40
c200,2025-11-20,40
c200,2025-11-30,40
c200,2025-12-01,40
c200,2025-12-08,40
c200,2025-12-09,40
c200,2025-12-24,40
c200,2026-01-09,40
c200,2026-01-11,40
c200,2026-01-14,40
c200,2026-01-30,40
c200,2026-02-01,40
c200,2026-02-04,40
c200,2026-02-06,40
c200,2026-02-10,40
c200,2026-02-13,40
c200,2026-02-22,40
c200,2026-02-28,40
c200,2026-03-02,40
c200,2026-03-03,40
c200,2026-03-09,40
c200,2026-03-17,40
c200,2026-03-19,40
c200,2026-03-25,40
c200,2026-03-26,40
c200,2026-04-17,40
c200,2026-04-20,40
c200,2026-05-04,40
c200,2026-06-13,40
c200,2026-06-20,40
c200,2026-06-30,40
c200,2026-07-08,40
c200,2026-07-15,40
c200,2026-08-01,40
c200,2026-08-02,40
c200,2026-08-06,40
c200,2026-08-09,40
c200,2026-08-12,40
c200,2026-08-18,40
c200,2026-08-30,40
c200,2026-09-03,40
c200,2026-09-06,40
c200,2026-09-13,40
c200,2026-09-14,40
c200,2026-09-22,40
c200,2026-09-26,40
c201,2026-03-15,40
c203,2026-06-19,40
c203,2026-07-09,40
c204,2025-11-18,40
c204,2025-11-20,40
c204,2026-01-02,40
c204,2026-01-22,40
c204,2026-02-25,40
c204,2026-06-26,40
c204,2026-07-26,40
c204,2026-07-31,40
c204,2026-08-12,40
c205,2026-06-22,40
c205,2026-07-18,40
c206,2026-05-31,40
c207,2026-06-11,40
c209,2026-05-25,40
c209,2026-07-16,40
c209,2026-07-23,40
c209,2026-07-29,40
c210,2025-12-04,40
c210,2026-01-25,40
c210,2026-09-18,40
c212,2026-01-31,40
c219,2026-08-04,40
c222,2026-06-11,40
c223,2026-07-26,40
c223,2026-08-02,40
c223,2026-08-08,40
c223,2026-08-11,40
c223,2026-08-24,40
c224,2026-01-02,40
c225,2026-03-30,40
c225,2026-04-17,40
c225,2026-06-02,40
c225,2026-06-11,40
c225,2026-08-09,40
c225,2026-08-23,40
c226,2026-04-13,40
c226,2026-07-09,40
c226,2026-07-23,40
c227,2026-01-29,40
c228,2026-04-26,40
c228,2026-05-20,40
c228,2026-05-29,40
c228,2026-07-07,40
c228,2026-07-14,40
c228,2026-07-30,40
c228,2026-08-20,40
c228,2026-09-28,40
c229,2026-08-16,40
c233,2026-05-03,40
c234,2026-09-21,40
c235,2026-05-12,40
c236,2026-04-17,40
c237,2026-01-27,40
c237,2026-02-14,40
c237,2026-02-18,40
c237,2026-02-20,40
c237,2026-03-13,40
c237,2026-03-29,40
c237,2026-04-12,40
c237,2026-04-16,40
c237,2026-04-22,40
c237,2026-04-29,40
c237,2026-05-19,40
c237,2026-05-24,40
c237,2026-06-17,40
c237,2026-06-18,40
c237,2026-06-23,40
c237,2026-06-26,40
c237,2026-07-10,40
c237,2026-07-22,40
c237,2026-07-31,40
c237,2026-08-02,40
c237,2026-08-23,40
c237,2026-09-05,40
c237,2026-09-06,40
c238,2025-11-17,40
c240,2026-04-03,40
c241,2025-12-28,40
c241,2026-03-24,40
c242,2025-12-17,40
c242,2026-01-06,40
c242,2026-01-14,40
c242,2026-04-08,40
c242,2026-04-19,40
c242,2026-05-19,40
c242,2026-06-15,40
c242,2026-06-19,40
c242,2026-09-04,40
c243,2026-02-22,40
c245,2025-11-07,40
c245,2025-11-27,40
c245,2026-01-29,40
c245,2026-08-10,40
c245,2026-09-17,40
c245,2026-09-18,40
c246,2026-09-22,40
c248,2026-06-04,40
c249,2025-10-14,40
c249,2026-05-21,40
c251,2026-02-23,40
c251,2026-05-31,40
c252,2026-04-01,40
c252,2026-10-01,40
c253,2026-03-23,40
c254,2026-08-24,40
c256,2026-08-26,40
c257,2026-06-23,40
c258,2026-09-01,40
c258,2026-09-06,40
c258,2026-09-22,40
c258,2026-09-27,40
c260,2026-06-23,40
c260,2026-08-31,40
c260,2026-09-12,40
c260,2026-09-29,40
c261,2025-10-08,40
c261,2026-04-24,40
c261,2026-08-08,40
c263,2026-06-17,40
c268,2026-07-26,40
c268,2026-07-28,40
c268,2026-08-15,40
c268,2026-09-03,40
c268,2026-09-04,40
c268,2026-09-05,40
c268,2026-09-07,40
c268,2026-09-26,40
c270,2025-12-12,40
c270,2026-01-27,40
c270,2026-01-31,40
c270,2026-02-24,40
c270,2026-03-06,40
c270,2026-03-26,40
c270,2026-03-30,40
c270,2026-04-01,40
c270,2026-04-03,40
c270,2026-04-05,40
c270,2026-04-09,40
c270,2026-04-30,40
c270,2026-05-17,40
c270,2026-05-31,40
c270,2026-07-05,40
c270,2026-08-04,40
c270,2026-08-24,40
c270,2026-09-03,40
c271,2026-09-20,40
c272,2026-02-17,40
c272,2026-03-01,40
c272,2026-03-24,40
c272,2026-04-23,40
c272,2026-05-10,40
c272,2026-07-16,40
c272,2026-08-03,40
c272,2026-09-01,40
c272,2026-09-06,40
c275,2026-03-25,40
c276,2026-02-03,40
c278,2026-02-10,40
c278,2026-03-06,40
c278,2026-04-28,40
c278,2026-05-08,40
c278,2026-09-24,40
c281,2026-04-11,40
c281,2026-05-05,40
c281,2026-05-19,40
c281,2026-05-20,40
c281,2026-06-05,40
c281,2026-07-06,40
c281,2026-07-07,40
c281,2026-07-12,40
c281,2026-07-17,40
c281,2026-07-24,40
c281,2026-07-31,40
c281,2026-08-01,40
c281,2026-08-15,40
c282,2026-05-11,40
c283,2026-05-18,40
c283,2026-08-21,40
c284,2026-03-05,40
c284,2026-04-01,40
c284,2026-04-14,40
c284,2026-04-17,40
c284,2026-04-20,40
c284,2026-04-26,40
c284,2026-04-27,40
c284,2026-04-29,40
c284,2026-05-01,40
c284,2026-05-07,40
c284,2026-05-16,40
c284,2026-05-20,40
c284,2026-05-30,40
c284,2026-06-15,40
c284,2026-06-16,40
c284,2026-07-05,40
c284,2026-07-23,40
c284,2026-07-27,40
c284,2026-08-01,40
c284,2026-08-04,40
c284,2026-08-09,40
c284,2026-08-16,40
c284,2026-08-27,40
c284,2026-09-07,40
c284,2026-09-16,40
c284,2026-09-17,40
c284,2026-09-29,40
c285,2026-07-11,40
c285,2026-07-25,40
c285,2026-08-17,40
c285,2026-08-21,40
c285,2026-08-26,40
c285,2026-09-08,40
c285,2026-09-10,40
c285,2026-10-02,40
c286,2026-07-30,40
c286,2026-08-08,40
c286,2026-08-24,40
c286,2026-08-25,40
c286,2026-09-03,40
c286,2026-09-09,40
c286,2026-09-11,40
c286,2026-09-14,40
c286,2026-09-19,40
c286,2026-10-01,40
c287,2026-03-13,40
c288,2025-11-12,40
c288,2026-04-08,40
c289,2026-08-21,40
c291,2025-10-05,40
c292,2025-10-18,40
c292,2025-10-30,40
c292,2025-11-04,40
c292,2025-11-17,40
c292,2025-12-23,40
c292,2026-02-06,40
c292,2026-02-26,40
c292,2026-03-07,40
c292,2026-03-25,40
c292,2026-04-25,40
c292,2026-05-22,40
c292,2026-07-04,40
c292,2026-07-30,40
c292,2026-08-03,40
c294,2026-05-10,40
c294,2026-05-26,40
c294,2026-06-11,40
c294,2026-06-23,40
c294,2026-06-28,40
c294,2026-07-16,40
c294,2026-07-17,40
c294,2026-08-29,40
c294,2026-09-03,40
c296,2026-03-02,40
c296,2026-08-19,40
c296,2026-09-12,40
c296,2026-09-21,40
c298,2026-07-28,40
c298,2026-08-26,40
c299,2025-11-16,40
c300,2026-05-08,40
c301,2025-10-23,40
c302,2026-01-07,40
c302,2026-01-09,40
c302,2026-01-27,40
c302,2026-01-28,40
c302,2026-02-07,40
c302,2026-02-14,40
c302,2026-03-07,40
c302,2026-04-07,40
c302,2026-04-08,40
c302,2026-05-05,40
c302,2026-05-29,40
c302,2026-06-07,40
c302,2026-06-21,40
c302,2026-06-27,40
c302,2026-07-23,40
c302,2026-07-30,40
c302,2026-08-03,40
c302,2026-08-20,40
c302,2026-09-21,40
c304,2025-10-25,40
c305,2025-10-17,40
c309,2026-06-20,40
c310,2026-07-29,40
c310,2026-08-11,40
c310,2026-08-15,40
c310,2026-08-22,40
c310,2026-08-31,40
c310,2026-09-05,40
c310,2026-09-14,40
c310,2026-09-25,40
c310,2026-09-26,40
c311,2026-07-14,40
c311,2026-07-18,40
c311,2026-08-18,40
c311,2026-09-14,40
c311,2026-09-15,40
c311,2026-09-17,40
c311,2026-10-01,40
c312,2026-08-18,40
c313,2025-10-24,40
c313,2025-11-02,40
c313,2025-11-06,40
c313,2025-11-18,40
c313,2025-12-15,40
c313,2026-01-24,40
c313,2026-02-02,40
c313,2026-03-29,40
c313,2026-05-03,40
c313,2026-06-01,40
c313,2026-06-02,40
c313,2026-06-22,40
c313,2026-06-25,40
c313,2026-07-19,40
c313,2026-07-28,40
c313,2026-08-16,40
c313,2026-09-30,40
c314,2026-04-06,40
c314,2026-04-14,40
c314,2026-04-15,40
c314,2026-05-22,40
c314,2026-08-04,40
c314,2026-09-28,40
c317,2025-12-25,40
c318,2025-12-07,40
c318,2025-12-27,40
c318,2026-02-03,40
c318,2026-02-09,40
c318,2026-03-12,40
c318,2026-04-22,40
c318,2026-04-24,40
c318,2026-06-24,40
c318,2026-07-08,40
c318,2026-07-14,40
c318,2026-07-19,40
c318,2026-08-10,40
c318,2026-08-24,40
c318,2026-09-20,40
c319,2026-08-29,40
c321,2026-06-29,40
c321,2026-09-08,40
c322,2026-07-23,40
c322,2026-09-08,40
c322,2026-09-26,40
c323,2025-12-12,40
c324,2026-09-26,40
c325,2025-10-25,40
c328,2026-07-27,40
c329,2026-10-02,40
c330,2025-10-16,40
c331,2026-09-23,40
c332,2026-03-11,40
c332,2026-06-24,40
c332,2026-07-15,40
c332,2026-07-22,40
c332,2026-07-25,40
c332,2026-08-10,40
c332,2026-09-09,40
c334,2026-08-03,40
c334,2026-08-04,40
c334,2026-08-05,40
c334,2026-08-09,40
c334,2026-08-18,40
c334,2026-08-20,40
c334,2026-09-02,40
c334,2026-09-05,40
c334,2026-09-16,40
c334,2026-09-25,40
c334,2026-10-01,40
c334,2026-10-02,40
c335,2026-01-19,40
c335,2026-02-24,40
c335,2026-02-26,40
c335,2026-03-05,40
c335,2026-04-23,40
c335,2026-05-01,40
c335,2026-05-28,40
c335,2026-06-01,40
c335,2026-06-22,40
c335,2026-07-22,40
c336,2026-06-08,40
c336,2026-06-10,40
c336,2026-06-28,40
c336,2026-07-29,40
c336,2026-08-14,40
c336,2026-08-29,40
c336,2026-09-01,40
c336,2026-10-02,40
c339,2026-04-08,40
c339,2026-04-16,40
c339,2026-05-15,40
c339,2026-05-19,40
c339,2026-05-25,40
c339,2026-05-30,40
c339,2026-06-01,40
c339,2026-06-13,40
c339,2026-07-04,40
c339,2026-07-07,40
c339,2026-07-10,40
c339,2026-07-11,40
c339,2026-07-19,40
c339,2026-08-01,40
c339,2026-08-12,40
c339,2026-08-15,40
c339,2026-08-18,40
c339,2026-08-20,40
c339,2026-08-26,40
c339,2026-08-27,40
c339,2026-09-03,40
c339,2026-09-04,40
c339,2026-09-16,40
c339,2026-09-18,40
c339,2026-10-01,40
c343,2025-12-23,40
c343,2026-01-10,40
c343,2026-02-05,40
c343,2026-02-27,40
c343,2026-03-15,40
c343,2026-05-31,40
c343,2026-07-01,40
c343,2026-07-03,40
c343,2026-07-04,40
c343,2026-07-12,40
c344,2025-10-30,40
c344,2025-11-02,40
c344,2025-11-10,40
c344,2026-01-19,40
c344,2026-01-22,40
c344,2026-02-25,40
c344,2026-03-05,40
c344,2026-03-07,40
c344,2026-05-01,40
c344,2026-05-03,40
c344,2026-06-18,40
c344,2026-07-27,40
c344,2026-07-30,40
c344,2026-08-20,40
c346,2026-01-12,40
c346,2026-03-07,40
c346,2026-05-07,40
c346,2026-06-19,40
c346,2026-07-03,40
c346,2026-08-23,40
c346,2026-09-14,40
c346,2026-09-20,40
c349,2026-02-02,40
c351,2025-12-20,40
c351,2026-01-12,40
c351,2026-02-07,40
c351,2026-02-12,40
c351,2026-02-28,40
c351,2026-04-16,40
c351,2026-04-23,40
c351,2026-05-08,40
c351,2026-05-09,40
c351,2026-05-12,40
c351,2026-05-24,40
c351,2026-05-28,40
c351,2026-06-09,40
c351,2026-06-18,40
c351,2026-06-24,40
c351,2026-08-10,40
c351,2026-09-18,40
c352,2026-04-14,40
c352,2026-09-09,40
c353,2025-10-03,40
c354,2026-01-28,40
c354,2026-04-07,40
c355,2026-03-25,40
c355,2026-09-11,40
c357,2025-12-15,40
c357,2026-01-28,40
c357,2026-02-08,40
c357,2026-02-23,40
c357,2026-02-27,40
c357,2026-03-11,40
c357,2026-03-19,40
c357,2026-03-22,40
c357,2026-04-03,40
c357,2026-04-21,40
c357,2026-04-23,40
c357,2026-04-25,40
c357,2026-04-29,40
c357,2026-05-15,40
c357,2026-05-31,40
c357,2026-06-16,40
c357,2026-06-17,40
c357,2026-06-26,40
c357,2026-08-03,40
c357,2026-09-10,40
c357,2026-09-20,40
c358,2026-07-21,40
c358,2026-08-25,40
c358,2026-09-07,40
c358,2026-09-15,40
c360,2026-04-24,40
c360,2026-05-08,40
c360,2026-05-11,40
c360,2026-05-15,40
c360,2026-05-18,40
c360,2026-06-12,40
c360,2026-06-15,40
c360,2026-07-06,40
c360,2026-07-19,40
c360,2026-08-04,40
c360,2026-08-27,40
c360,2026-09-11,40
c360,2026-09-17,40
c360,2026-09-20,40
c360,2026-10-01,40
c363,2025-12-23,40
c363,2026-01-01,40
c363,2026-01-09,40
c363,2026-03-14,40
c363,2026-04-03,40
c363,2026-04-11,40
c363,2026-05-01,40
c363,2026-05-06,40
c363,2026-05-09,40
c363,2026-06-29,40
c363,2026-07-28,40
c363,2026-08-04,40
c363,2026-08-17,40
c363,2026-08-30,40
c363,2026-09-20,40
c364,2026-07-08,40
c364,2026-09-11,40
c369,2026-07-01,40
c369,2026-08-14,40
c369,2026-09-23,40
c369,2026-09-24,40
c373,2026-05-25,40
c374,2026-07-24,40
c376,2026-07-19,40
c377,2026-05-10,40
c378,2026-07-05,40
c378,2026-07-16,40
c378,2026-07-18,40
c379,2025-10-25,40
c381,2026-01-18,40
c382,2026-04-29,40
c387,2026-04-09,40
c388,2026-03-28,40
c388,2026-05-03,40
c388,2026-07-23,40
c391,2026-05-10,40
c391,2026-06-02,40
c392,2026-08-24,40
c395,2026-04-04,40
c397,2026-09-02,40
c400,2026-06-08,40
c403,2025-11-15,40
c403,2025-11-19,40
c403,2025-12-19,40
c403,2025-12-26,40
c403,2025-12-27,40
c403,2026-01-05,40
c403,2026-01-09,40
c403,2026-02-01,40
c403,2026-02-03,40
c403,2026-02-15,40
c403,2026-02-26,40
c403,2026-05-02,40
c403,2026-06-22,40
c403,2026-06-27,40
c403,2026-07-01,40
c403,2026-07-13,40
c403,2026-07-14,40
c403,2026-07-16,40
c403,2026-08-22,40
c403,2026-09-25,40
c404,2026-03-05,40
c404,2026-04-26,40
c405,2026-09-05,40
c410,2025-10-26,40
c410,2025-10-30,40
c410,2025-11-04,40
c410,2025-11-18,40
c410,2025-11-30,40
c410,2026-01-16,40
c410,2026-01-27,40
c410,2026-02-03,40
c410,2026-02-04,40
c410,2026-02-08,40
c410,2026-02-13,40
c410,2026-03-02,40
c410,2026-03-03,40
c410,2026-03-23,40
c410,2026-03-27,40
c410,2026-04-07,40
c410,2026-04-21,40
c410,2026-04-28,40
c410,2026-06-19,40
c410,2026-06-23,40
c410,2026-08-30,40
c410,2026-09-12,40
c410,2026-09-15,40
c411,2026-09-22,40
c412,2026-09-20,40
c414,2026-04-25,40
c417,2026-09-15,40
c417,2026-09-26,40
c417,2026-09-27,40
c417,2026-09-30,40
c418,2026-01-16,40
c418,2026-07-29,40
c418,2026-08-06,40
c419,2025-12-26,40
c420,2026-09-02,40
c420,2026-09-05,40
c420,2026-09-14,40
c420,2026-09-17,40
c421,2025-11-15,40
c422,2026-04-22,40
c422,2026-06-26,40
c422,2026-07-25,40
c422,2026-10-02,40
c424,2026-03-23,40
c424,2026-04-29,40
c424,2026-06-18,40
c424,2026-07-04,40
c424,2026-07-31,40
c424,2026-08-12,40
c424,2026-08-23,40
c424,2026-08-27,40
c427,2026-04-04,40
c427,2026-04-16,40
c427,2026-04-20,40
c427,2026-04-28,40
c427,2026-06-07,40
c427,2026-07-10,40
c427,2026-08-26,40
c427,2026-09-04,40
c427,2026-09-11,40
c427,2026-09-12,40
c427,2026-09-25,40
c429,2025-11-27,40
c429,2026-01-05,40
c429,2026-01-06,40
c429,2026-02-12,40
c429,2026-03-21,40
c429,2026-03-30,40
c429,2026-04-04,40
c429,2026-04-11,40
c429,2026-04-25,40
c429,2026-05-01,40
c429,2026-07-08,40
c429,2026-07-29,40
c429,2026-08-05,40
c429,2026-10-01,40
c430,2026-03-31,40
c431,2026-03-30,40
c432,2026-05-18,40
c436,2026-07-28,40
c436,2026-09-14,40
c436,2026-09-29,40
c437,2026-08-28,40
c437,2026-09-29,40
c439,2026-09-01,40
c440,2025-12-08,40
c440,2026-07-16,40
c442,2026-09-15,40
c443,2025-10-11,40
c443,2025-10-13,40
c443,2025-11-21,40
c443,2025-12-06,40
c443,2025-12-07,40
c443,2025-12-09,40
c443,2026-01-08,40
c443,2026-01-20,40
c443,2026-02-28,40
c443,2026-04-13,40
c443,2026-05-12,40
c443,2026-05-14,40
c443,2026-05-18,40
c443,2026-05-23,40
c443,2026-05-31,40
c443,2026-07-06,40
c443,2026-07-12,40
c443,2026-08-04,40
c443,2026-08-14,40
c443,2026-08-28,40
c443,2026-08-30,40
c443,2026-09-12,40
c443,2026-09-23,40
c443,2026-09-26,40
c443,2026-09-28,40
c446,2026-01-30,40
c446,2026-03-31,40
c446,2026-04-04,40
c446,2026-06-25,40
c446,2026-08-10,40
c448,2025-12-09,40
c448,2025-12-11,40
c448,2026-01-14,40
c448,2026-02-16,40
c448,2026-03-21,40
c448,2026-05-07,40
c448,2026-07-19,40
c448,2026-09-08,40
c449,2026-03-22,40
c450,2026-01-11,40
c451,2026-05-06,40
c451,2026-05-08,40
c451,2026-07-03,40
c453,2026-04-26,40
c454,2026-03-05,40
c457,2026-04-16,40
c458,2026-09-22,40
c460,2025-12-16,40
c461,2026-02-22,40
c461,2026-03-30,40
c461,2026-04-06,40
c461,2026-04-16,40
c461,2026-05-16,40
c461,2026-07-04,40
c462,2026-07-20,40
c464,2026-05-13,40
c464,2026-08-23,40
c464,2026-09-11,40
c464,2026-09-14,40
c465,2026-03-31,40
c465,2026-06-17,40
c465,2026-06-25,40
c466,2026-08-14,40
c467,2026-08-14,40
c467,2026-08-16,40
c467,2026-08-26,40
c467,2026-09-01,40
c467,2026-09-04,40
c467,2026-09-16,40
c467,2026-09-28,40
c467,2026-09-30,40
c471,2025-12-25,40
c471,2026-01-08,40
c471,2026-02-22,40
c471,2026-03-22,40
c471,2026-06-25,40
c471,2026-07-31,40
c471,2026-08-05,40
c472,2025-11-13,40
c473,2026-02-22,40
c473,2026-03-15,40
c473,2026-03-18,40
c473,2026-03-30,40
c473,2026-04-16,40
c473,2026-04-30,40
c473,2026-05-01,40
c473,2026-05-17,40
c473,2026-07-08,40
c473,2026-07-09,40
c473,2026-07-27,40
c473,2026-08-09,40
c473,2026-08-10,40
c473,2026-08-11,40
c473,2026-08-18,40
c473,2026-08-29,40
c473,2026-09-15,40
c473,2026-09-19,40
c474,2026-04-07,40
c474,2026-04-21,40
c474,2026-05-04,40
c474,2026-06-08,40
c474,2026-06-10,40
c474,2026-06-25,40
c474,2026-07-09,40
c479,2026-09-22,40
c480,2026-05-11,40
c481,2026-04-19,40
c481,2026-07-28,40
c481,2026-08-09,40
c482,2026-09-27,40
c482,2026-09-30,40
c485,2026-09-09,40
c486,2026-02-23,40
c487,2025-10-18,40
c487,2025-10-24,40
c487,2025-10-26,40
c487,2025-10-29,40
c487,2025-11-01,40
c487,2025-11-07,40
c487,2025-11-08,40
c487,2025-11-10,40
c487,2025-11-18,40
c487,2025-11-20,40
c487,2025-11-21,40
c487,2025-11-23,40
c487,2025-11-26,40
c487,2025-12-13,40
c487,2025-12-14,40
c487,2025-12-15,40
c487,2025-12-16,40
c487,2025-12-17,40
c487,2025-12-19,40
c487,2025-12-25,40
c487,2025-12-28,40
c487,2026-01-01,40
c487,2026-01-04,40
c487,2026-01-06,40
c487,2026-01-07,40
c487,2026-01-22,40
c487,2026-01-28,40
c487,2026-02-06,40
c487,2026-02-11,40
c487,2026-02-19,40
c487,2026-02-20,40
c487,2026-02-22,40
c487,2026-02-25,40
c487,2026-02-26,40
c487,2026-03-02,40
c487,2026-03-06,40
c487,2026-03-13,40
c487,2026-03-14,40
c487,2026-03-15,40
c487,2026-03-16,40
c487,2026-03-17,40
c487,2026-03-18,40
c487,2026-03-21,40
c487,2026-03-22,40
c487,2026-04-01,40
c487,2026-04-06,40
c487,2026-04-18,40
c487,2026-04-20,40
c487,2026-04-22,40
c487,2026-04-23,40
c487,2026-04-26,40
c487,2026-04-29,40
c487,2026-05-02,40
c487,2026-05-05,40
c487,2026-05-16,40
c487,2026-05-17,40
c487,2026-05-19,40
c487,2026-05-20,40
c487,2026-05-21,40
c487,2026-05-22,40
c487,2026-05-27,40
c487,2026-06-01,40
c487,2026-06-02,40
c487,2026-06-03,40
c487,2026-06-09,40
c487,2026-06-11,40
c487,2026-06-16,40
c487,2026-06-17,40
c487,2026-06-19,40
c487,2026-06-24,40
c487,2026-06-25,40
c487,2026-06-29,40
c487,2026-07-10,40
c487,2026-07-14,40
c487,2026-07-19,40
c487,2026-07-24,40
c487,2026-07-25,40
c487,2026-07-30,40
c487,2026-08-02,40
c487,2026-08-06,40
c487,2026-08-09,40
c487,2026-08-10,40
c487,2026-08-11,40
c487,2026-08-12,40
c487,2026-08-15,40
c487,2026-08-17,40
c487,2026-08-19,40
c487,2026-08-22,40
c487,2026-08-24,40
c487,2026-09-01,40
c487,2026-09-10,40
c487,2026-09-13,40
c487,2026-09-18,40
c487,2026-09-23,40
c489,2026-06-02,40
c491,2026-08-12,40
c493,2026-02-06,40
c496,2026-02-09,40
c496,2026-03-08,40
c496,2026-03-18,40
c496,2026-04-15,40
c496,2026-04-24,40
c496,2026-06-04,40
c496,2026-06-08,40
c496,2026-07-10,40
c496,2026-08-14,40
c496,2026-08-24,40
c496,2026-09-05,40
c496,2026-09-15,40
c496,2026-09-24,40
c499,2026-05-05,40
c499,2026-05-06,40
c499,2026-05-20,40
c499,2026-05-29,40
c499,2026-06-01,40
c499,2026-06-02,40
c499,2026-06-15,40
c499,2026-06-18,40
c499,2026-06-24,40
c499,2026-06-27,40
c499,2026-07-02,40
c499,2026-07-03,40
c499,2026-07-04,40
c499,2026-07-05,40
c499,2026-07-07,40
c499,2026-07-08,40
c499,2026-07-24,40
c499,2026-08-06,40
c499,2026-08-08,40
c499,2026-08-18,40
c499,2026-08-23,40
c499,2026-08-24,40
c499,2026-08-26,40
c499,2026-09-03,40
c499,2026-09-19,40
c499,2026-09-29,40
c501,2026-01-23,40
c503,2026-02-12,40
c503,2026-02-18,40
c503,2026-03-02,40
c503,2026-03-08,40
c503,2026-03-10,40
c503,2026-03-13,40
c503,2026-03-20,40
c503,2026-03-21,40
c503,2026-03-22,40
c503,2026-04-20,40
c503,2026-05-04,40
c503,2026-05-05,40
c503,2026-05-30,40
c503,2026-06-23,40
c503,2026-07-03,40
c503,2026-07-10,40
c503,2026-08-04,40
c503,2026-08-07,40
c503,2026-08-08,40
c503,2026-08-16,40
c503,2026-08-18,40
c503,2026-08-25,40
c503,2026-08-26,40
c503,2026-09-01,40
c503,2026-09-02,40
c503,2026-09-12,40
c503,2026-09-21,40
c503,2026-09-22,40
c504,2026-07-16,40
c505,2025-12-06,40
c506,2026-02-08,40
c509,2026-08-06,40
c509,2026-08-10,40
c509,2026-08-14,40
c509,2026-08-16,40
c509,2026-08-30,40
c509,2026-08-31,40
c509,2026-09-05,40
c509,2026-09-10,40
c509,2026-09-13,40
c509,2026-09-17,40
c509,2026-09-18,40
c509,2026-09-19,40
c510,2026-01-31,40
c512,2026-03-10,40
c512,2026-03-12,40
c512,2026-03-17,40
c512,2026-04-27,40
c512,2026-05-31,40
c512,2026-06-06,40
c512,2026-06-16,40
c512,2026-06-17,40
c512,2026-06-26,40
c512,2026-07-18,40
c512,2026-07-21,40
c512,2026-08-10,40
c512,2026-09-13,40
c512,2026-09-17,40
c513,2026-06-05,40
c513,2026-07-22,40
c513,2026-08-27,40
c513,2026-09-29,40
c514,2026-06-25,40
c515,2026-01-25,40
c515,2026-01-31,40
c515,2026-02-03,40
c515,2026-03-28,40
c515,2026-07-22,40
c515,2026-08-23,40
c515,2026-08-30,40
c515,2026-09-01,40
c516,2025-11-03,40
c516,2026-03-28,40
c516,2026-05-30,40
c516,2026-07-22,40
c516,2026-08-19,40
c516,2026-09-01,40
c519,2026-02-14,40
c520,2026-05-04,40
c520,2026-07-14,40
c521,2026-03-17,40
c521,2026-05-10,40
c521,2026-05-20,40
c521,2026-05-27,40
c521,2026-05-30,40
c521,2026-07-08,40
c521,2026-07-19,40
c521,2026-08-12,40
c521,2026-08-17,40
c521,2026-08-23,40
c521,2026-09-06,40
c522,2026-06-30,40
c522,2026-08-23,40
c522,2026-09-28,40
c523,2026-07-22,40
c523,2026-08-03,40
c523,2026-08-23,40
c523,2026-09-27,40
c525,2026-05-07,40
c526,2026-02-09,40
c526,2026-03-27,40
c526,2026-06-23,40
c528,2026-09-16,40
c529,2026-06-03,40
c529,2026-06-25,40
c529,2026-07-18,40
c529,2026-08-21,40
c529,2026-08-27,40
c531,2025-10-24,40
c531,2026-02-19,40
c531,2026-03-04,40
c531,2026-03-19,40
c531,2026-05-18,40
c531,2026-08-29,40
c532,2026-01-06,40
c532,2026-02-07,40
c532,2026-03-09,40
c532,2026-04-25,40
c532,2026-05-24,40
c532,2026-06-24,40
c532,2026-06-29,40
c532,2026-09-30,40
c533,2026-08-25,40
c535,2026-04-17,40
c535,2026-05-10,40
c535,2026-07-20,40
c535,2026-09-22,40
c536,2026-03-11,40
c536,2026-03-31,40
c536,2026-04-13,40
c536,2026-04-23,40
c536,2026-06-06,40
c536,2026-06-07,40
c536,2026-07-04,40
c536,2026-07-24,40
c536,2026-08-21,40
c536,2026-08-22,40
c536,2026-08-25,40
c536,2026-08-26,40
c536,2026-09-09,40
c536,2026-09-14,40
c536,2026-09-15,40
c538,2025-11-26,40
c539,2026-03-16,40
c539,2026-03-20,40
c539,2026-03-29,40
c539,2026-04-05,40
c539,2026-04-08,40
c539,2026-04-15,40
c539,2026-04-19,40
c539,2026-04-22,40
c539,2026-04-26,40
c539,2026-05-02,40
c539,2026-05-11,40
c539,2026-05-15,40
c539,2026-05-17,40
c539,2026-05-18,40
c539,2026-05-21,40
c539,2026-05-31,40
c539,2026-06-01,40
c539,2026-06-05,40
c539,2026-06-07,40
c539,2026-06-10,40
c539,2026-06-11,40
c539,2026-06-19,40
c539,2026-06-23,40
c539,2026-06-24,40
c539,2026-06-29,40
c539,2026-07-02,40
c539,2026-07-03,40
c539,2026-07-07,40
c539,2026-07-08,40
c539,2026-07-09,40
c539,2026-07-18,40
c539,2026-07-21,40
c539,2026-07-26,40
c539,2026-07-28,40
c539,2026-08-01,40
c539,2026-08-07,40
c539,2026-08-15,40
c539,2026-08-23,40
c539,2026-09-01,40
c539,2026-09-17,40
c539,2026-09-22,40
c539,2026-09-23,40
c539,2026-09-27,40
c539,2026-09-29,40
c540,2026-05-10,40
c541,2026-02-09,40
c541,2026-02-16,40
c541,2026-03-09,40
c541,2026-04-06,40
c541,2026-04-09,40
c541,2026-04-19,40
c541,2026-06-01,40
c541,2026-06-24,40
c541,2026-08-15,40
c542,2026-05-17,40
c542,2026-08-20,40
c542,2026-09-01,40
c542,2026-09-04,40
c542,2026-09-28,40
c543,2026-02-10,40
c543,2026-03-19,40
c543,2026-04-02,40
c543,2026-04-30,40
c543,2026-09-30,40
c545,2025-11-23,40
c545,2025-11-25,40
c545,2025-11-28,40
c545,2025-11-29,40
c545,2025-12-03,40
c545,2025-12-04,40
c545,2025-12-07,40
c545,2025-12-08,40
c545,2025-12-09,40
c545,2025-12-11,40
c545,2025-12-15,40
c545,2025-12-16,40
c545,2025-12-22,40
c545,2025-12-25,40
c545,2025-12-31,40
c545,2026-01-02,40
c545,2026-01-03,40
c545,2026-01-14,40
c545,2026-01-16,40
c545,2026-01-19,40
c545,2026-01-24,40
c545,2026-01-25,40
c545,2026-01-26,40
c545,2026-02-07,40
c545,2026-02-09,40
c545,2026-02-10,40
c545,2026-02-15,40
c545,2026-02-18,40
c545,2026-02-19,40
c545,2026-02-23,40
c545,2026-02-24,40
c545,2026-03-06,40
c545,2026-03-07,40
c545,2026-03-12,40
c545,2026-03-18,40
c545,2026-03-20,40
c545,2026-03-22,40
c545,2026-03-26,40
c545,2026-03-29,40
c545,2026-03-30,40
c545,2026-04-01,40
c545,2026-04-02,40
c545,2026-04-05,40
c545,2026-04-06,40
c545,2026-04-07,40
c545,2026-04-09,40
c545,2026-04-10,40
c545,2026-04-14,40
c545,2026-04-15,40
c545,2026-04-21,40
c545,2026-04-23,40
c545,2026-04-28,40
c545,2026-05-03,40
c545,2026-05-04,40
c545,2026-05-05,40
c545,2026-05-06,40
c545,2026-05-07,40
c545,2026-05-10,40
c545,2026-05-19,40
c545,2026-05-20,40
c545,2026-05-22,40
c545,2026-05-24,40
c545,2026-05-25,40
c545,2026-05-29,40
c545,2026-05-31,40
c545,2026-06-04,40
c545,2026-06-05,40
c545,2026-06-06,40
c545,2026-06-08,40
c545,2026-06-11,40
c545,2026-06-13,40
c545,2026-06-14,40
c545,2026-06-15,40
c545,2026-06-16,40
c545,2026-06-18,40
c545,2026-06-21,40
c545,2026-06-24,40
c545,2026-06-25,40
c545,2026-06-29,40
c545,2026-06-30,40
c545,2026-07-01,40
c545,2026-07-03,40
c545,2026-07-14,40
c545,2026-07-16,40
c545,2026-07-19,40
c545,2026-07-21,40
c545,2026-07-27,40
c545,2026-07-28,40
c545,2026-08-02,40
c545,2026-08-04,40
c545,2026-08-05,40
c545,2026-08-10,40
c545,2026-08-11,40
c545,2026-08-12,40
c545,2026-08-16,40
c545,2026-08-28,40
c545,2026-08-29,40
c545,2026-08-30,40
c545,2026-08-31,40
c545,2026-09-01,40
c545,2026-09-03,40
c545,2026-09-06,40
c545,2026-09-07,40
c545,2026-09-10,40
c545,2026-09-12,40
c545,2026-09-14,40
c545,2026-09-16,40
c545,2026-09-17,40
c545,2026-09-20,40
c545,2026-09-25,40
c545,2026-09-29,40
c545,2026-10-02,40
c546,2025-10-15,40
c546,2025-11-06,40
c546,2025-12-19,40
c546,2026-01-10,40
c546,2026-01-30,40
c546,2026-02-02,40
c546,2026-02-20,40
c546,2026-02-26,40
c546,2026-03-12,40
c546,2026-06-04,40
c546,2026-06-23,40
c546,2026-06-25,40
c546,2026-07-28,40
c546,2026-09-09,40
c546,2026-10-01,40
c547,2026-01-22,40
c547,2026-04-11,40
c548,2025-11-24,40
c548,2026-03-22,40
c548,2026-03-26,40
c548,2026-06-15,40
c550,2026-06-25,40
c550,2026-08-09,40
c550,2026-09-01,40
c550,2026-09-11,40
c552,2026-04-25,40
c555,2026-04-24,40
c555,2026-04-28,40
c555,2026-06-27,40
c555,2026-08-09,40
c558,2026-06-29,40
c559,2026-03-09,40
c559,2026-03-18,40
c559,2026-03-20,40
c559,2026-04-25,40
c559,2026-04-27,40
c559,2026-05-05,40
c559,2026-07-03,40
c559,2026-09-12,40
c561,2025-10-19,40
c561,2025-11-22,40
c561,2026-01-11,40
c561,2026-03-24,40
c561,2026-04-19,40
c561,2026-05-27,40
c561,2026-06-19,40
c561,2026-06-30,40
c561,2026-07-12,40
c561,2026-08-07,40
c561,2026-09-03,40
c562,2026-06-12,40
c563,2025-11-12,40
c567,2025-11-29,40
c567,2026-04-06,40
c567,2026-09-10,40
c569,2026-05-11,40
c569,2026-05-14,40
c569,2026-05-25,40
c569,2026-05-28,40
c569,2026-05-31,40
c569,2026-06-04,40
c569,2026-06-05,40
c569,2026-06-14,40
c569,2026-06-18,40
c569,2026-06-24,40
c569,2026-06-27,40
c569,2026-08-27,40
c569,2026-08-29,40
c569,2026-08-31,40
c569,2026-09-09,40
c569,2026-09-14,40
c569,2026-09-26,40
c569,2026-09-28,40
c569,2026-09-30,40
c571,2026-01-30,40
c571,2026-04-02,40
c571,2026-05-25,40
c571,2026-05-30,40
c571,2026-06-23,40
c571,2026-07-01,40
c571,2026-08-08,40
c572,2025-11-16,40
c573,2026-05-06,40
c573,2026-05-15,40
c573,2026-06-05,40
c573,2026-06-06,40
c573,2026-06-18,40
c573,2026-07-05,40
c573,2026-07-19,40
c573,2026-08-02,40
c573,2026-08-15,40
c573,2026-09-19,40
c573,2026-09-25,40
c574,2025-10-26,40
c574,2025-11-13,40
c574,2025-11-16,40
c574,2026-03-30,40
c574,2026-04-13,40
c574,2026-04-17,40
c574,2026-04-19,40
c574,2026-07-13,40
c574,2026-09-27,40
c574,2026-10-01,40
c575,2026-06-22,40
c577,2026-04-25,40
c577,2026-04-28,40
c577,2026-05-03,40
c577,2026-05-28,40
c577,2026-06-09,40
c577,2026-06-23,40
c577,2026-06-28,40
c577,2026-07-17,40
c577,2026-07-30,40
c577,2026-08-04,40
c577,2026-08-08,40
c577,2026-08-22,40
c577,2026-09-13,40
c577,2026-09-23,40
c577,2026-10-01,40
c580,2026-08-16,40
c580,2026-09-02,40
c581,2026-02-02,40
c581,2026-02-08,40
c581,2026-02-10,40
c581,2026-02-11,40
c581,2026-02-12,40
c581,2026-02-15,40
c581,2026-02-21,40
c581,2026-02-26,40
c581,2026-03-15,40
c581,2026-03-28,40
c581,2026-03-29,40
c581,2026-04-19,40
c581,2026-04-20,40
c581,2026-04-30,40
c581,2026-05-01,40
c581,2026-05-03,40
c581,2026-06-13,40
c581,2026-06-19,40
c581,2026-06-20,40
c581,2026-06-22,40
c581,2026-08-09,40
c581,2026-08-27,40
c581,2026-09-03,40
c581,2026-09-19,40
c581,2026-09-30,40
c583,2026-09-10,40
c584,2026-01-08,40
c584,2026-01-12,40
c584,2026-01-22,40
c584,2026-02-16,40
c584,2026-03-06,40
c584,2026-03-23,40
c584,2026-03-29,40
c584,2026-05-01,40
c584,2026-05-03,40
c584,2026-06-18,40
c584,2026-06-24,40
c584,2026-07-24,40
c584,2026-07-26,40
c584,2026-07-28,40
c584,2026-08-06,40
c584,2026-09-13,40
c584,2026-09-17,40
c586,2025-11-26,40
c586,2025-11-28,40
c586,2026-04-14,40
c588,2026-08-20,40
c588,2026-08-29,40
c588,2026-08-30,40
c588,2026-08-31,40
c588,2026-09-01,40
c588,2026-09-02,40
c588,2026-09-13,40
c588,2026-09-19,40
c588,2026-09-23,40
c588,2026-09-24,40
c589,2026-03-18,40
c589,2026-04-06,40
c591,2026-03-27,40
c592,2026-01-12,40
c592,2026-02-09,40
c592,2026-03-28,40
c592,2026-04-23,40
c592,2026-05-17,40
c592,2026-05-29,40
c592,2026-06-06,40
c592,2026-06-08,40
c592,2026-06-18,40
c592,2026-06-29,40
c592,2026-07-10,40
c592,2026-08-07,40
c592,2026-08-10,40
c592,2026-08-17,40
c592,2026-08-31,40
c594,2025-11-05,40
c596,2026-07-02,40
c598,2026-05-24,40
c598,2026-05-26,40
c598,2026-06-06,40
c598,2026-08-07,40
c598,2026-08-12,40
c598,2026-08-22,40
c598,2026-09-06,40
c598,2026-09-09,40
c599,2026-07-14,40
c599,2026-08-08,40
c599,2026-09-03,40
c599,2026-09-24,40
c600,2026-01-16,40
c601,2026-09-05,40
c602,2025-10-13,40
c604,2026-03-27,40
c605,2026-09-23,40
c606,2026-06-23,40
c608,2026-03-10,40
c609,2026-09-06,40
c610,2026-01-05,40
c610,2026-01-06,40
c610,2026-01-13,40
c610,2026-01-24,40
c610,2026-02-14,40
c610,2026-02-19,40
c610,2026-04-27,40
c610,2026-05-07,40
c610,2026-05-08,40
c610,2026-05-17,40
c610,2026-05-20,40
c610,2026-05-21,40
c610,2026-06-01,40
c610,2026-06-08,40
c610,2026-06-14,40
c610,2026-06-18,40
c610,2026-07-18,40
c610,2026-07-20,40
c610,2026-07-30,40
c610,2026-08-17,40
c610,2026-08-19,40
c610,2026-09-08,40
c610,2026-09-24,40
c610,2026-09-27,40
c614,2026-03-14,40
c614,2026-07-27,40
c614,2026-09-25,40
c615,2026-03-06,40
c615,2026-03-10,40
c615,2026-03-31,40
c615,2026-04-11,40
c615,2026-05-26,40
c615,2026-06-29,40
c615,2026-07-10,40
c615,2026-08-06,40
c615,2026-09-22,40
c619,2026-01-08,40
c619,2026-02-12,40
c619,2026-04-13,40
c623,2026-08-20,40
c623,2026-09-24,40
c623,2026-09-28,40
c624,2026-02-08,40
c624,2026-05-25,40
c624,2026-07-18,40
c624,2026-08-17,40
c624,2026-09-09,40
c625,2026-08-09,40
c626,2025-12-19,40
c626,2025-12-20,40
c626,2026-01-10,40
c626,2026-01-17,40
c626,2026-01-23,40
c626,2026-02-01,40
c626,2026-02-03,40
c626,2026-02-09,40
c626,2026-02-26,40
c626,2026-03-28,40
c626,2026-04-26,40
c626,2026-05-12,40
c626,2026-06-04,40
c626,2026-07-03,40
c626,2026-07-31,40
c626,2026-08-06,40
c626,2026-09-03,40
c626,2026-10-02,40
c627,2026-08-31,40
c629,2026-09-23,40
c630,2026-03-21,40
c631,2026-09-08,40
c632,2026-05-14,40
c632,2026-05-23,40
c632,2026-05-30,40
c632,2026-05-31,40
c632,2026-06-07,40
c632,2026-06-08,40
c632,2026-06-19,40
c632,2026-06-24,40
c632,2026-06-26,40
c632,2026-06-28,40
c632,2026-07-03,40
c632,2026-07-20,40
c632,2026-07-27,40
c632,2026-08-04,40
c632,2026-08-11,40
c632,2026-08-15,40
c632,2026-08-24,40
c632,2026-09-06,40
c632,2026-09-07,40
c632,2026-09-11,40
c632,2026-09-14,40
c632,2026-09-19,40
c632,2026-09-30,40
c632,2026-10-01,40
c633,2026-08-16,40
c635,2026-01-07,40
c635,2026-06-20,40
c635,2026-07-12,40
c637,2026-01-17,40
c638,2026-08-11,40
c638,2026-08-27,40
c639,2026-09-12,40
c640,2026-06-30,40
c641,2026-08-16,40
c643,2025-11-19,40
c643,2025-11-24,40
c643,2025-11-30,40
c643,2025-12-01,40
c643,2025-12-03,40
c643,2025-12-05,40
c643,2025-12-18,40
c643,2025-12-23,40
c643,2026-01-05,40
c643,2026-01-09,40
c643,2026-01-10,40
c643,2026-01-19,40
c643,2026-01-20,40
c643,2026-01-25,40
c643,2026-02-02,40
c643,2026-02-14,40
c643,2026-02-17,40
c643,2026-02-27,40
c643,2026-03-03,40
c643,2026-03-04,40
c643,2026-03-08,40
c643,2026-03-13,40
c643,2026-03-22,40
c643,2026-03-24,40
c643,2026-04-04,40
c643,2026-04-12,40
c643,2026-04-26,40
c643,2026-05-03,40
c643,2026-05-13,40
c643,2026-05-23,40
c643,2026-05-29,40
c643,2026-06-04,40
c643,2026-06-10,40
c643,2026-06-23,40
c643,2026-06-25,40
c643,2026-07-03,40
c643,2026-07-13,40
c643,2026-07-14,40
c643,2026-07-19,40
c643,2026-07-23,40
c643,2026-07-28,40
c643,2026-08-10,40
c643,2026-08-18,40
c643,2026-09-13,40
c644,2026-01-13,40
c645,2026-05-15,40
c646,2026-08-23,40
c646,2026-09-10,40
c646,2026-09-21,40
c649,2026-03-01,40
c650,2025-12-14,40
c654,2026-09-30,40
c655,2025-12-07,40
c658,2026-03-30,40
c658,2026-06-08,40
c658,2026-08-04,40
c659,2025-10-03,40
c659,2025-10-09,40
c659,2025-11-02,40
c659,2025-11-08,40
c659,2025-11-15,40
c659,2025-11-17,40
c659,2025-12-02,40
c659,2025-12-09,40
c659,2025-12-21,40
c659,2025-12-30,40
c659,2026-01-04,40
c659,2026-01-14,40
c659,2026-01-20,40
c659,2026-01-23,40
c659,2026-01-27,40
c659,2026-01-30,40
c659,2026-02-22,40
c659,2026-02-28,40
c659,2026-03-01,40
c659,2026-03-06,40
c659,2026-03-10,40
c659,2026-03-30,40
c659,2026-03-31,40
c659,2026-04-02,40
c659,2026-04-13,40
c659,2026-04-18,40
c659,2026-04-21,40
c659,2026-04-27,40
c659,2026-04-30,40
c659,2026-05-03,40
c659,2026-05-09,40
c659,2026-05-18,40
c659,2026-06-06,40
c659,2026-06-11,40
c659,2026-06-14,40
c659,2026-06-16,40
c659,2026-06-25,40
c659,2026-06-29,40
c659,2026-07-03,40
c659,2026-07-25,40
c659,2026-08-06,40
c659,2026-08-17,40
c659,2026-08-20,40
c659,2026-08-29,40
c659,2026-09-08,40
c660,2026-01-18,40
c660,2026-01-30,40
c660,2026-02-19,40
c660,2026-03-11,40
c660,2026-05-14,40
c660,2026-05-18,40
c660,2026-05-23,40
c660,2026-07-20,40
c660,2026-07-29,40
c660,2026-08-18,40
c660,2026-09-11,40
c661,2026-03-14,40
c661,2026-04-17,40
c661,2026-05-30,40
c661,2026-06-22,40
c661,2026-06-27,40
c661,2026-07-04,40
c661,2026-08-16,40
c661,2026-09-05,40
c663,2025-10-27,40
c664,2026-08-21,40
c664,2026-09-04,40
c664,2026-09-12,40
c666,2026-07-25,40
c666,2026-08-29,40
c666,2026-09-08,40
c666,2026-09-13,40
c667,2026-04-12,40
c668,2026-05-13,40
c669,2026-03-18,40
c669,2026-04-22,40
c669,2026-05-12,40
c669,2026-06-21,40
c672,2026-06-18,40
c672,2026-06-19,40
c672,2026-06-27,40
c672,2026-07-05,40
c672,2026-07-13,40
c672,2026-07-21,40
c672,2026-07-29,40
c672,2026-07-31,40
c672,2026-08-02,40
c672,2026-08-03,40
c672,2026-08-09,40
c672,2026-08-13,40
c672,2026-08-14,40
c672,2026-08-17,40
c672,2026-08-22,40
c672,2026-08-24,40
c672,2026-08-30,40
c672,2026-09-07,40
c672,2026-09-15,40
c672,2026-09-18,40
c672,2026-09-27,40
c672,2026-10-01,40
c672,2026-10-02,40
c673,2026-06-05,40
c676,2025-11-16,40
c676,2025-11-22,40
c676,2025-12-06,40
c676,2025-12-15,40
c676,2025-12-25,40
c676,2025-12-26,40
c676,2026-01-10,40
c676,2026-01-28,40
c676,2026-03-15,40
c676,2026-03-17,40
c676,2026-05-02,40
c676,2026-05-31,40
c676,2026-06-14,40
c676,2026-07-08,40
c676,2026-07-28,40
c676,2026-08-18,40
c676,2026-08-24,40
c676,2026-08-28,40
c676,2026-09-17,40
c676,2026-09-18,40
c676,2026-09-29,40
c677,2026-09-26,40
c678,2026-02-10,40
c679,2025-10-14,40
c679,2026-05-25,40
c680,2026-09-20,40
c681,2026-08-25,40
c681,2026-09-02,40
c682,2026-05-07,40
c682,2026-05-17,40
c682,2026-06-26,40
c685,2025-11-19,40
c688,2026-02-08,40
c689,2026-06-07,40
c690,2026-03-06,40
c690,2026-03-20,40
c690,2026-04-22,40
c690,2026-05-08,40
c690,2026-05-15,40
c690,2026-06-08,40
c690,2026-06-12,40
c690,2026-07-26,40
c690,2026-07-30,40
c690,2026-09-04,40
c690,2026-10-01,40
c691,2025-11-30,40
c692,2026-10-02,40
c693,2026-03-09,40
c696,2026-07-06,40
c698,2026-03-12,40
c701,2026-01-01,40
c701,2026-06-16,40
c701,2026-08-31,40
c702,2026-01-13,40
c702,2026-09-25,40
c702,2026-10-01,40
c703,2026-07-30,40
c703,2026-08-13,40
c703,2026-08-15,40
c703,2026-08-19,40
c703,2026-08-28,40
c703,2026-09-22,40
c703,2026-09-25,40
c703,2026-09-27,40
c703,2026-10-01,40
c703,2026-10-02,40
c704,2025-11-17,40
c706,2025-10-08,40
c707,2026-07-11,40
c708,2026-06-08,40
c710,2026-07-28,40
c711,2025-10-04,40
c711,2025-10-16,40
c711,2026-01-22,40
c711,2026-05-17,40
c711,2026-05-23,40
c711,2026-06-04,40
c711,2026-06-09,40
c714,2025-10-11,40
c717,2026-08-06,40
c717,2026-08-25,40
c717,2026-09-01,40
c717,2026-09-04,40
c717,2026-09-10,40
c717,2026-09-19,40
c718,2025-11-01,40
c720,2026-09-09,40
c722,2026-02-16,40
c722,2026-02-28,40
c722,2026-04-09,40
c722,2026-07-08,40
c722,2026-08-07,40
c722,2026-09-10,40
c726,2026-08-27,40
c726,2026-09-04,40
c726,2026-09-08,40
c726,2026-09-19,40
c726,2026-09-27,40
c726,2026-09-28,40
c727,2025-11-09,40
c728,2026-05-28,40
c729,2026-04-16,40
c730,2026-08-29,40
c730,2026-09-17,40
c730,2026-09-21,40
c730,2026-09-22,40
c730,2026-09-27,40
c731,2026-08-12,40
c732,2026-07-18,40
c732,2026-07-19,40
c732,2026-07-29,40
c732,2026-09-15,40
c732,2026-09-29,40
c733,2026-04-19,40
c733,2026-05-01,40
c735,2026-03-26,40
c736,2025-12-13,40
c736,2026-08-08,40
c737,2026-08-07,40
c738,2025-10-12,40
c738,2026-01-12,40
c738,2026-01-25,40
c738,2026-03-23,40
c738,2026-07-27,40
c740,2026-06-25,40
c740,2026-08-02,40
c740,2026-08-07,40
c740,2026-08-22,40
c740,2026-09-01,40
c740,2026-09-07,40
c741,2025-11-02,40
c741,2026-01-15,40
c741,2026-01-22,40
c741,2026-04-01,40
c741,2026-04-02,40
c741,2026-04-21,40
c741,2026-05-03,40
c741,2026-06-09,40
c741,2026-08-30,40
c741,2026-09-14,40
c742,2026-01-12,40
c743,2025-10-08,40
c743,2025-11-30,40
c743,2026-01-18,40
c743,2026-01-27,40
c743,2026-03-06,40
c743,2026-03-25,40
c743,2026-05-20,40
c743,2026-06-20,40
c743,2026-07-20,40
c743,2026-08-18,40
c744,2026-03-04,40
c745,2026-10-02,40
c746,2026-03-09,40
c746,2026-05-16,40
c747,2026-04-18,40
c749,2026-07-04,40
c749,2026-07-05,40
c749,2026-07-24,40
c749,2026-07-28,40
c749,2026-08-08,40
c749,2026-08-09,40
c749,2026-09-02,40
c753,2025-11-18,40
c754,2026-06-04,40
c754,2026-08-21,40
c754,2026-09-02,40
c756,2026-09-21,40
c757,2025-12-03,40
c757,2026-03-14,40
c758,2025-10-25,40
c758,2025-11-15,40
c758,2025-11-24,40
c758,2025-11-26,40
c758,2025-12-06,40
c758,2025-12-08,40
c758,2025-12-09,40
c758,2025-12-18,40
c758,2025-12-24,40
c758,2025-12-25,40
c758,2026-01-07,40
c758,2026-01-09,40
c758,2026-01-10,40
c758,2026-01-16,40
c758,2026-01-24,40
c758,2026-01-25,40
c758,2026-01-28,40
c758,2026-01-31,40
c758,2026-02-03,40
c758,2026-02-06,40
c758,2026-02-07,40
c758,2026-02-13,40
c758,2026-02-17,40
c758,2026-03-07,40
c758,2026-03-10,40
c758,2026-03-11,40
c758,2026-03-18,40
c758,2026-03-20,40
c758,2026-03-22,40
c758,2026-03-27,40
c758,2026-04-12,40
c758,2026-04-14,40
c758,2026-04-18,40
c758,2026-04-20,40
c758,2026-04-25,40
c758,2026-04-27,40
c758,2026-05-09,40
c758,2026-05-17,40
c758,2026-05-18,40
c758,2026-05-24,40
c758,2026-05-29,40
c758,2026-05-31,40
c758,2026-06-05,40
c758,2026-06-10,40
c758,2026-06-26,40
c758,2026-07-01,40
c758,2026-07-04,40
c758,2026-07-10,40
c758,2026-07-11,40
c758,2026-07-12,40
c758,2026-07-16,40
c758,2026-07-22,40
c758,2026-07-27,40
c758,2026-08-03,40
c758,2026-08-04,40
c758,2026-08-12,40
c758,2026-08-21,40
c758,2026-08-26,40
c758,2026-09-04,40
c758,2026-09-11,40
c758,2026-09-14,40
c758,2026-09-19,40
c758,2026-09-20,40
c758,2026-09-22,40
c758,2026-09-25,40
c758,2026-09-29,40
c761,2026-01-25,40
c761,2026-05-05,40
c761,2026-08-20,40
c761,2026-08-25,40
c762,2025-12-24,40
c762,2025-12-31,40
c762,2026-03-01,40
c762,2026-03-13,40
c762,2026-05-12,40
c762,2026-07-31,40
c762,2026-08-10,40
c762,2026-09-15,40
c762,2026-09-17,40
c763,2026-07-15,40
c764,2026-08-23,40
c766,2026-06-19,40
c768,2026-05-24,40
c768,2026-05-26,40
c768,2026-08-11,40
c770,2025-10-08,40
c770,2026-05-23,40
c771,2025-12-13,40
c772,2026-05-04,40
c773,2026-07-30,40
c776,2025-11-03,40
c777,2026-01-11,40
c777,2026-02-12,40
c777,2026-02-19,40
c777,2026-02-25,40
c777,2026-03-03,40
c777,2026-03-12,40
c777,2026-04-15,40
c777,2026-04-27,40
c777,2026-05-02,40
c777,2026-05-14,40
c777,2026-07-02,40
c777,2026-07-12,40
c777,2026-07-27,40
c777,2026-08-13,40
c777,2026-08-22,40
c777,2026-09-11,40
c777,2026-09-13,40
c777,2026-09-18,40
c778,2026-06-20,40
c778,2026-07-21,40
c778,2026-09-14,40
c779,2026-05-17,40
c779,2026-05-20,40
c779,2026-05-26,40
c779,2026-05-28,40
c779,2026-08-22,40
c779,2026-08-29,40
c779,2026-09-02,40
c779,2026-09-23,40
c779,2026-09-24,40
c779,2026-09-26,40
c780,2026-03-16,40
c781,2026-06-24,40
c782,2025-11-23,40
c783,2026-04-28,40
c783,2026-06-05,40
c783,2026-07-17,40
c783,2026-07-29,40
c783,2026-08-24,40
c784,2025-12-17,40
c784,2025-12-20,40
c784,2026-05-03,40
c784,2026-05-25,40
c784,2026-05-31,40
c784,2026-06-06,40
c784,2026-07-01,40
c784,2026-07-17,40
c784,2026-08-31,40
c784,2026-09-17,40
c787,2025-10-22,40
c788,2025-11-04,40
c788,2025-11-08,40
c788,2025-12-01,40
c788,2026-02-25,40
c788,2026-04-22,40
c788,2026-04-29,40
c788,2026-06-07,40
c788,2026-08-12,40
c790,2025-11-05,40
c790,2025-12-04,40
c790,2025-12-06,40
c790,2025-12-13,40
c790,2025-12-16,40
c790,2025-12-19,40
c790,2026-03-04,40
c790,2026-03-09,40
c790,2026-03-12,40
c790,2026-03-18,40
c790,2026-05-07,40
c790,2026-05-26,40
c790,2026-07-09,40
c790,2026-07-29,40
c792,2026-01-22,40
c793,2026-05-20,40
c793,2026-06-24,40
c793,2026-06-28,40
c793,2026-07-05,40
c793,2026-07-08,40
c793,2026-08-21,40
c793,2026-08-28,40
c793,2026-09-19,40
c793,2026-09-21,40
c793,2026-10-01,40
c795,2026-06-01,40
c795,2026-06-19,40
c795,2026-06-20,40
c795,2026-06-27,40
c795,2026-07-01,40
c795,2026-08-17,40
c795,2026-08-31,40
c796,2026-03-07,40
c797,2025-11-24,40
c797,2026-01-13,40
c797,2026-03-22,40
c797,2026-04-23,40
c797,2026-04-27,40
c797,2026-05-04,40
c797,2026-05-16,40
c799,2026-06-13,40
c800,2026-03-26,40
c800,2026-04-21,40
c800,2026-05-11,40
c800,2026-05-22,40
c800,2026-06-01,40
c800,2026-06-04,40
c800,2026-06-21,40
c800,2026-09-19,40
c800,2026-09-24,40
c800,2026-09-29,40
c802,2026-08-26,40
c803,2025-11-29,40
c804,2026-04-13,40
c806,2026-01-22,40
c807,2026-01-24,40
c808,2025-12-21,40
c808,2026-01-19,40
c808,2026-02-02,40
c808,2026-03-08,40
c808,2026-03-25,40
c808,2026-04-28,40
c808,2026-05-09,40
c808,2026-07-15,40
c810,2026-01-03,40
c810,2026-01-11,40
c810,2026-01-28,40
c810,2026-02-01,40
c810,2026-02-03,40
c810,2026-02-12,40
c810,2026-05-01,40
c810,2026-05-16,40
c810,2026-07-04,40
c810,2026-07-17,40
c810,2026-08-22,40
c810,2026-08-30,40
c810,2026-09-11,40
c810,2026-10-01,40
c811,2025-11-15,40
c811,2025-11-26,40
c811,2025-12-31,40
c811,2026-04-12,40
c811,2026-04-14,40
c811,2026-06-25,40
c811,2026-07-27,40
c811,2026-08-29,40
c812,2026-02-24,40
c813,2026-04-30,40
c815,2025-12-14,40
c817,2026-09-22,40
c818,2026-02-05,40
c822,2026-01-30,40
c822,2026-02-09,40
c822,2026-02-15,40
c822,2026-02-25,40
c822,2026-03-04,40
c822,2026-03-06,40
c822,2026-03-10,40
c822,2026-03-12,40
c822,2026-03-14,40
c822,2026-03-18,40
c822,2026-03-23,40
c822,2026-03-31,40
c822,2026-04-13,40
c822,2026-04-14,40
c822,2026-04-19,40
c822,2026-04-22,40
c822,2026-04-27,40
c822,2026-05-05,40
c822,2026-05-06,40
c822,2026-05-21,40
c822,2026-05-24,40
c822,2026-06-01,40
c822,2026-06-13,40
c822,2026-06-29,40
c822,2026-07-20,40
c822,2026-07-22,40
c822,2026-08-06,40
c822,2026-08-19,40
c822,2026-08-24,40
c822,2026-09-02,40
c822,2026-09-20,40
c823,2026-05-07,40
c824,2025-11-20,40
c825,2026-04-07,40
c825,2026-04-29,40
c825,2026-07-30,40
c825,2026-08-04,40
c826,2026-07-29,40
c827,2025-11-23,40
c827,2025-11-29,40
c827,2025-12-22,40
c827,2025-12-24,40
c827,2026-01-09,40
c827,2026-01-18,40
c827,2026-01-23,40
c827,2026-02-05,40
c827,2026-02-06,40
c827,2026-02-07,40
c827,2026-02-15,40
c827,2026-02-16,40
c827,2026-02-26,40
c827,2026-03-04,40
c827,2026-03-10,40
c827,2026-03-13,40
c827,2026-03-19,40
c827,2026-03-25,40
c827,2026-03-30,40
c827,2026-04-19,40
c827,2026-04-23,40
c827,2026-04-26,40
c827,2026-05-03,40
c827,2026-05-14,40
c827,2026-05-17,40
c827,2026-05-21,40
c827,2026-05-23,40
c827,2026-05-25,40
c827,2026-05-30,40
c827,2026-06-10,40
c827,2026-06-15,40
c827,2026-06-24,40
c827,2026-07-11,40
c827,2026-07-27,40
c827,2026-07-28,40
c827,2026-08-05,40
c827,2026-08-07,40
c827,2026-08-13,40
c827,2026-08-29,40
c827,2026-09-10,40
c827,2026-09-13,40
c827,2026-09-19,40
c827,2026-09-29,40
c828,2025-11-20,40
c830,2026-07-04,40
c835,2026-01-18,40
c837,2026-01-18,40
c838,2026-02-24,40
c839,2025-12-15,40
c839,2026-04-30,40
c840,2026-01-16,40
c840,2026-02-28,40
c840,2026-04-12,40
c840,2026-07-28,40
c840,2026-08-14,40
c840,2026-09-08,40
c840,2026-09-26,40
c841,2026-02-21,40
c841,2026-06-25,40
c842,2026-01-16,40
c842,2026-03-10,40
c842,2026-04-18,40
c842,2026-06-12,40
c842,2026-07-27,40
c842,2026-09-04,40
c843,2026-01-11,40
c844,2025-11-17,40
c844,2025-11-23,40
c844,2026-06-03,40
c844,2026-06-13,40
c844,2026-09-28,40
c845,2026-03-10,40
c847,2026-07-16,40
c851,2026-04-28,40
c852,2026-09-29,40
c853,2025-11-18,40
c853,2026-04-07,40
c853,2026-07-04,40
c853,2026-09-01,40
c854,2025-11-04,40
c856,2026-08-06,40
c856,2026-08-14,40
c856,2026-08-26,40
c857,2025-12-14,40
c857,2025-12-29,40
c857,2026-01-13,40
c857,2026-01-15,40
c857,2026-02-03,40
c857,2026-03-09,40
c857,2026-04-12,40
c857,2026-05-04,40
c857,2026-05-26,40
c857,2026-06-22,40
c857,2026-06-24,40
c857,2026-08-05,40
c857,2026-09-13,40
c857,2026-09-27,40
c859,2026-06-27,40
c860,2026-08-24,40
c862,2026-02-20,40
c863,2025-12-19,40
c865,2026-05-13,40
c865,2026-05-15,40
c865,2026-05-17,40
c865,2026-05-29,40
c865,2026-07-04,40
c865,2026-07-09,40
c865,2026-08-01,40
c865,2026-08-02,40
c865,2026-08-14,40
c865,2026-08-15,40
c865,2026-08-18,40
c865,2026-09-03,40
c865,2026-09-04,40
c865,2026-09-27,40
c866,2025-11-28,40
c866,2026-03-01,40
c867,2026-08-11,40
c870,2026-09-05,40
c871,2026-01-29,40
c871,2026-03-02,40
c871,2026-03-10,40
c871,2026-03-14,40
c871,2026-04-01,40
c871,2026-04-07,40
c871,2026-05-06,40
c871,2026-06-09,40
c871,2026-06-22,40
c871,2026-06-23,40
c871,2026-06-28,40
c871,2026-07-23,40
c871,2026-07-24,40
c871,2026-09-01,40
c871,2026-09-19,40
c872,2026-07-02,40
c874,2026-04-11,40
c875,2026-09-25,40
c876,2026-01-28,40
c876,2026-05-20,40
c878,2026-05-25,40
c878,2026-06-04,40
c878,2026-06-08,40
c878,2026-07-09,40
c878,2026-07-26,40
c878,2026-08-06,40
c878,2026-08-12,40
c878,2026-08-17,40
c878,2026-08-28,40
c878,2026-09-15,40
c878,2026-09-17,40
c878,2026-09-18,40
c878,2026-09-29,40
c880,2026-05-30,40
c881,2026-05-01,40
c881,2026-05-12,40
c881,2026-05-13,40
c881,2026-06-11,40
c881,2026-07-01,40
c881,2026-07-21,40
c881,2026-07-22,40
c881,2026-07-31,40
c881,2026-08-06,40
c881,2026-08-11,40
c881,2026-09-03,40
c881,2026-09-05,40
c881,2026-09-20,40
c881,2026-09-24,40
c882,2025-12-18,40
c882,2026-01-02,40
c882,2026-01-06,40
c882,2026-01-17,40
c882,2026-01-24,40
c882,2026-02-14,40
c882,2026-02-19,40
c882,2026-03-18,40
c882,2026-03-22,40
c882,2026-04-26,40
c882,2026-05-21,40
c882,2026-09-03,40
c882,2026-09-04,40
c882,2026-09-14,40
c887,2025-10-17,40
c887,2025-10-26,40
c887,2026-01-11,40
c887,2026-01-13,40
c887,2026-01-27,40
c887,2026-02-11,40
c887,2026-02-18,40
c887,2026-02-24,40
c887,2026-02-25,40
c887,2026-03-12,40
c887,2026-03-18,40
c887,2026-04-03,40
c887,2026-04-05,40
c887,2026-04-13,40
c887,2026-04-25,40
c887,2026-06-07,40
c887,2026-06-12,40
c887,2026-07-11,40
c887,2026-07-16,40
c887,2026-07-21,40
c887,2026-07-24,40
c887,2026-07-26,40
c887,2026-07-30,40
c887,2026-09-01,40
c887,2026-09-03,40
c887,2026-09-06,40
c888,2025-10-14,40
c890,2026-09-08,40
c890,2026-09-10,40
c891,2025-11-24,40
c891,2026-01-23,40
c891,2026-08-02,40
c892,2025-10-30,40
c892,2026-02-17,40
c892,2026-03-06,40
c892,2026-06-12,40
c892,2026-09-13,40
c894,2026-07-18,40
c895,2026-01-11,40
c895,2026-06-09,40
c897,2026-03-26,40
c898,2025-12-13,40
c898,2025-12-22,40
c898,2026-01-20,40
c898,2026-03-18,40
c898,2026-06-08,40
c900,2025-10-22,40
c900,2025-11-21,40
c900,2026-05-17,40
c900,2026-05-25,40
c900,2026-06-07,40
c900,2026-07-26,40
c900,2026-07-31,40
c900,2026-08-08,40
c901,2026-09-02,40
c901,2026-09-12,40
c901,2026-09-21,40
c903,2026-07-08,40
c903,2026-07-24,40
c903,2026-08-06,40
c903,2026-08-07,40
c903,2026-08-09,40
c903,2026-08-29,40
c903,2026-09-23,40
c903,2026-10-01,40
c904,2025-10-28,40
c904,2025-11-18,40
c904,2025-11-27,40
c904,2026-03-08,40
c904,2026-05-20,40
c904,2026-09-26,40
c905,2026-07-01,40
c905,2026-07-05,40
c905,2026-07-30,40
c906,2026-01-14,40
c908,2025-10-05,40
c908,2025-12-31,40
c908,2026-05-13,40
c908,2026-05-25,40
c908,2026-06-12,40
c908,2026-06-23,40
c908,2026-08-14,40
c909,2025-12-04,40
c911,2025-11-27,40
c912,2026-01-23,40
c912,2026-05-23,40
c912,2026-06-03,40
c912,2026-07-10,40
c912,2026-09-14,40
c913,2026-01-24,40
c914,2026-06-10,40
c915,2026-02-02,40
c915,2026-02-08,40
c915,2026-04-23,40
c915,2026-05-06,40
c915,2026-05-10,40
c915,2026-05-14,40
c915,2026-05-26,40
c915,2026-06-04,40
c915,2026-06-08,40
c915,2026-06-24,40
c915,2026-06-26,40
c915,2026-06-30,40
c915,2026-07-02,40
c915,2026-07-09,40
c915,2026-07-18,40
c915,2026-07-23,40
c915,2026-08-01,40
c915,2026-08-10,40
c915,2026-08-29,40
c915,2026-09-10,40
c915,2026-09-21,40
c915,2026-09-22,40
c916,2025-12-27,40
c917,2025-12-10,40
c918,2026-08-19,40
c919,2026-08-04,40
c920,2026-03-10,40
c921,2026-02-01,40
c921,2026-03-11,40
c922,2026-01-17,40
c922,2026-01-30,40
c922,2026-03-15,40
c922,2026-06-01,40
c922,2026-07-25,40
c922,2026-09-05,40
c924,2026-01-18,40
c924,2026-02-05,40
c924,2026-06-03,40
c924,2026-06-11,40
c924,2026-09-13,40
c925,2025-11-12,40
c925,2026-01-21,40
c926,2025-10-06,40
c926,2025-10-12,40
c926,2025-10-26,40
c926,2025-11-01,40
c926,2025-11-19,40
c926,2025-11-30,40
c926,2026-01-18,40
c926,2026-01-19,40
c926,2026-03-05,40
c926,2026-03-22,40
c926,2026-04-01,40
c926,2026-04-13,40
c926,2026-06-24,40
c926,2026-07-04,40
c926,2026-07-25,40
c926,2026-08-18,40
c926,2026-08-19,40
c926,2026-09-28,40
c928,2026-02-13,40
c928,2026-02-27,40
c928,2026-03-15,40
c928,2026-03-18,40
c928,2026-05-01,40
c928,2026-05-02,40
c928,2026-06-21,40
c928,2026-09-01,40
c928,2026-09-10,40
c929,2025-12-19,40
c936,2026-03-31,40
c936,2026-06-28,40
c936,2026-07-30,40
c936,2026-08-30,40
c938,2026-05-06,40
c939,2025-12-04,40
c939,2026-04-04,40
c939,2026-06-28,40
c940,2026-02-02,40
c940,2026-02-08,40
c940,2026-02-10,40
c940,2026-02-17,40
c940,2026-03-07,40
c940,2026-03-15,40
c940,2026-03-20,40
c940,2026-04-01,40
c940,2026-04-12,40
c940,2026-04-21,40
c940,2026-05-03,40
c940,2026-05-05,40
c940,2026-05-07,40
c940,2026-05-25,40
c940,2026-06-18,40
c940,2026-06-19,40
c940,2026-07-05,40
c940,2026-07-08,40
c940,2026-07-16,40
c940,2026-08-11,40
c940,2026-08-16,40
c940,2026-08-26,40
c940,2026-09-02,40
c940,2026-09-10,40
c940,2026-09-23,40
c940,2026-10-01,40
c940,2026-10-02,40
c941,2026-01-25,40
c942,2026-07-29,40
c943,2026-05-18,40
c944,2026-03-04,40
c944,2026-06-24,40
c945,2025-10-26,40
c945,2026-01-06,40
c945,2026-04-22,40
c945,2026-06-19,40
c946,2026-03-17,40
c948,2026-06-27,40
c949,2026-09-18,40
c951,2025-11-29,40
c952,2025-11-14,40
c953,2025-11-24,40
c954,2026-02-25,40
c954,2026-04-06,40
c954,2026-04-16,40
c954,2026-04-30,40
c954,2026-05-27,40
c954,2026-06-13,40
c954,2026-06-27,40
c954,2026-09-26,40
c955,2026-06-30,40
c955,2026-07-06,40
c955,2026-07-12,40
c955,2026-07-16,40
c955,2026-07-18,40
c955,2026-08-02,40
c955,2026-08-04,40
c955,2026-08-18,40
c955,2026-08-19,40
c955,2026-08-24,40
c955,2026-08-28,40
c955,2026-09-03,40
c955,2026-09-06,40
c955,2026-09-22,40
c955,2026-09-23,40
c955,2026-09-24,40
c955,2026-09-27,40
c955,2026-10-01,40
c956,2026-09-26,40
c957,2025-10-20,40
c960,2025-10-21,40
c960,2025-11-02,40
c960,2025-11-15,40
c960,2025-11-16,40
c960,2025-11-29,40
c960,2025-12-02,40
c960,2025-12-10,40
c960,2025-12-20,40
c960,2026-01-14,40
c960,2026-01-19,40
c960,2026-01-24,40
c960,2026-02-05,40
c960,2026-03-04,40
c960,2026-03-09,40
c960,2026-04-05,40
c960,2026-04-10,40
c960,2026-04-27,40
c960,2026-05-20,40
c960,2026-05-26,40
c960,2026-07-17,40
c960,2026-08-05,40
c960,2026-08-30,40
c960,2026-09-01,40
c960,2026-09-20,40
c960,2026-09-25,40
c961,2026-03-12,40
c961,2026-04-02,40
c961,2026-07-27,40
c961,2026-08-16,40
c961,2026-09-13,40
c962,2026-09-20,40
c963,2026-01-15,40
c963,2026-05-13,40
c963,2026-09-27,40
c964,2026-09-17,40
c964,2026-09-27,40
c965,2026-03-03,40
c965,2026-03-31,40
c965,2026-05-07,40
c966,2025-10-09,40
c967,2026-02-07,40
c970,2026-04-20,40
c970,2026-05-13,40
c970,2026-08-27,40
c971,2025-11-18,40
c971,2025-11-27,40
c971,2026-01-19,40
c971,2026-01-25,40
c971,2026-02-26,40
c971,2026-03-18,40
c971,2026-03-31,40
c971,2026-04-17,40
c971,2026-04-18,40
c971,2026-05-04,40
c971,2026-05-13,40
c971,2026-05-21,40
c971,2026-06-02,40
c971,2026-07-21,40
c971,2026-07-31,40
c971,2026-08-18,40
c971,2026-08-31,40
c971,2026-09-12,40
c973,2026-05-11,40
c973,2026-05-16,40
c973,2026-05-27,40
c973,2026-06-23,40
c973,2026-07-01,40
c973,2026-07-02,40
c973,2026-07-06,40
c973,2026-07-14,40
c973,2026-07-16,40
c973,2026-07-25,40
c973,2026-07-28,40
c973,2026-08-07,40
c973,2026-08-14,40
c973,2026-08-16,40
c973,2026-08-21,40
c973,2026-08-22,40
c973,2026-08-29,40
c973,2026-09-04,40
c973,2026-09-14,40
c973,2026-09-28,40
c973,2026-09-29,40
c974,2025-11-07,40
c974,2025-11-14,40
c974,2025-11-18,40
c974,2025-11-21,40
c974,2025-12-03,40
c974,2026-03-10,40
c974,2026-03-29,40
c974,2026-03-31,40
c974,2026-04-16,40
c974,2026-05-02,40
c974,2026-05-12,40
c974,2026-05-14,40
c974,2026-06-17,40
c974,2026-06-21,40
c974,2026-06-30,40
c974,2026-07-06,40
c974,2026-07-07,40
c974,2026-07-09,40
c974,2026-07-17,40
c974,2026-07-31,40
c974,2026-08-07,40
c974,2026-08-23,40
c974,2026-09-21,40
c975,2025-11-24,40
c976,2026-01-27,40
c978,2026-01-26,40
c978,2026-02-20,40
c978,2026-02-26,40
c979,2025-12-02,40
c979,2026-02-03,40
c980,2026-01-22,40
c981,2026-01-26,40
c981,2026-04-13,40
c981,2026-06-04,40
c981,2026-07-20,40
c981,2026-08-09,40
c981,2026-09-18,40
c983,2026-08-05,40
c984,2026-04-14,40
c984,2026-06-25,40
c984,2026-06-29,40
c984,2026-07-13,40
c984,2026-07-21,40
c984,2026-08-10,40
c984,2026-08-12,40
c984,2026-08-29,40
c984,2026-09-08,40
c985,2026-08-10,40
c986,2026-03-12,40
c987,2026-04-18,40
c988,2025-10-10,40
c989,2026-01-23,40
c990,2025-10-17,40
c991,2026-06-07,40
c991,2026-06-10,40
c991,2026-06-12,40
c991,2026-07-17,40
c991,2026-08-30,40
c992,2026-02-07,40
c995,2026-08-31,40
c995,2026-09-24,40
c997,2025-12-09,40
c997,2025-12-17,40
c997,2025-12-30,40
c997,2026-01-12,40
c997,2026-01-27,40
c997,2026-02-17,40
c997,2026-02-27,40
c997,2026-03-04,40
c997,2026-03-24,40
c997,2026-03-26,40
c997,2026-04-11,40
c997,2026-05-11,40
c997,2026-07-06,40
c997,2026-08-22,40
c997,2026-08-27,40
c998,2026-08-24,40
c998,2026-08-27,40
c999,2026-02-08,40
c999,2026-06-12,40
c1001,2026-07-11,40
c1002,2025-11-07,40
c1002,2025-11-10,40
c1002,2025-12-11,40
c1002,2025-12-14,40
c1002,2026-02-02,40
c1002,2026-03-20,40
c1002,2026-03-21,40
c1002,2026-03-22,40
c1002,2026-04-08,40
c1002,2026-05-08,40
c1002,2026-05-29,40
c1002,2026-06-07,40
c1002,2026-06-30,40
c1002,2026-07-04,40
c1002,2026-08-11,40
c1002,2026-09-08,40
c1003,2025-12-24,40
c1005,2026-09-08,40
c1006,2025-10-15,40
c1006,2025-11-03,40
c1006,2025-12-12,40
c1006,2025-12-14,40
c1006,2026-01-17,40
c1006,2026-01-29,40
c1006,2026-02-01,40
c1006,2026-02-10,40
c1006,2026-02-13,40
c1006,2026-02-27,40
c1006,2026-03-15,40
c1006,2026-03-19,40
c1006,2026-04-01,40
c1006,2026-04-02,40
c1006,2026-04-04,40
c1006,2026-04-09,40
c1006,2026-04-11,40
c1006,2026-04-17,40
c1006,2026-04-28,40
c1006,2026-04-29,40
c1006,2026-04-30,40
c1006,2026-05-16,40
c1006,2026-05-26,40
c1006,2026-05-27,40
c1006,2026-06-02,40
c1006,2026-06-08,40
c1006,2026-06-17,40
c1006,2026-06-18,40
c1006,2026-06-24,40
c1006,2026-06-28,40
c1006,2026-07-05,40
c1006,2026-07-17,40
c1006,2026-07-30,40
c1006,2026-08-03,40
c1006,2026-08-04,40
c1006,2026-08-08,40
c1006,2026-08-09,40
c1006,2026-08-15,40
c1006,2026-08-22,40
c1006,2026-08-23,40
c1006,2026-08-25,40
c1006,2026-08-29,40
c1006,2026-09-15,40
c1006,2026-09-17,40
c1006,2026-09-19,40
c1006,2026-09-29,40
c1007,2026-02-01,40
c1008,2026-07-21,40
c1008,2026-07-23,40
c1009,2026-07-30,40
c1010,2026-07-21,40
c1010,2026-07-29,40
c1010,2026-08-30,40
c1010,2026-09-21,40
c1010,2026-09-28,40
c1011,2026-02-14,40
c1012,2025-11-21,40
c1012,2026-01-11,40
c1012,2026-06-29,40
c1013,2026-09-19,40
c1014,2026-03-25,40
c1015,2026-05-04,40
c1015,2026-09-18,40
c1015,2026-10-02,40
c1019,2026-07-17,40
c1020,2026-05-01,40
c1020,2026-05-04,40
c1020,2026-06-17,40
c1020,2026-07-03,40
c1020,2026-07-04,40
c1020,2026-09-08,40
c1023,2026-07-25,40
c1023,2026-07-26,40
c1023,2026-07-30,40
c1023,2026-08-30,40
c1023,2026-09-08,40
c1023,2026-09-09,40
c1023,2026-09-27,40
c1024,2026-06-27,40
c1026,2026-09-05,40
c1027,2026-02-25,40
c1028,2025-11-18,40
c1032,2025-12-28,40
c1033,2026-08-11,40
c1033,2026-08-15,40
c1033,2026-08-25,40
c1033,2026-09-09,40
c1033,2026-09-11,40
c1033,2026-09-29,40
c1034,2026-06-25,40
c1035,2025-12-02,40
c1035,2026-01-18,40
c1037,2026-05-12,40
c1037,2026-06-11,40
c1037,2026-06-23,40
c1037,2026-08-16,40
c1037,2026-09-14,40
c1037,2026-09-18,40
c1038,2026-09-06,40
c1039,2026-08-27,40
c1040,2026-03-23,40
c1040,2026-04-22,40
c1040,2026-05-06,40
c1042,2025-10-06,40
c1042,2025-11-24,40
c1042,2025-11-26,40
c1042,2026-01-31,40
c1042,2026-04-30,40
c1042,2026-05-31,40
c1042,2026-07-26,40
c1043,2026-05-26,40
c1044,2025-10-14,40
c1044,2025-11-13,40
c1044,2025-12-13,40
c1044,2026-01-18,40
c1044,2026-04-30,40
c1044,2026-06-12,40
c1044,2026-06-24,40
c1044,2026-07-27,40
c1048,2025-10-05,40
c1048,2025-10-22,40
c1048,2025-11-06,40
c1048,2025-11-13,40
c1048,2026-02-05,40
c1048,2026-02-27,40
c1048,2026-03-10,40
c1048,2026-04-14,40
c1048,2026-04-29,40
c1048,2026-05-11,40
c1048,2026-05-28,40
c1048,2026-06-09,40
c1048,2026-06-22,40
c1048,2026-07-02,40
c1048,2026-07-11,40
c1048,2026-08-06,40
c1048,2026-09-12,40
c1051,2026-04-12,40
c1051,2026-05-19,40
c1051,2026-06-03,40
c1051,2026-07-03,40
c1051,2026-08-10,40
c1051,2026-08-12,40
c1051,2026-08-19,40
c1051,2026-09-10,40
c1051,2026-09-27,40
c1052,2025-11-02,40
c1053,2026-04-10,40
c1053,2026-04-20,40
c1053,2026-04-27,40
c1053,2026-05-10,40
c1053,2026-05-22,40
c1053,2026-07-26,40
c1053,2026-08-10,40
c1053,2026-08-18,40
c1053,2026-08-20,40
c1053,2026-08-29,40
c1053,2026-09-04,40
c1053,2026-09-11,40
c1053,2026-09-18,40
c1053,2026-09-25,40
c1054,2025-12-03,40
c1056,2025-12-29,40
c1056,2026-01-18,40
c1056,2026-02-06,40
c1056,2026-03-16,40
c1056,2026-08-27,40
c1056,2026-09-09,40
c1056,2026-09-10,40
c1058,2026-02-27,40
c1058,2026-03-09,40
c1058,2026-03-16,40
c1058,2026-04-27,40
c1058,2026-06-02,40
c1058,2026-06-12,40
c1058,2026-08-12,40
c1059,2026-03-01,40
c1060,2026-06-16,40
c1060,2026-06-28,40
c1060,2026-07-26,40
c1060,2026-08-19,40
c1061,2026-07-11,40
c1062,2026-09-30,40
c1063,2026-01-15,40
c1063,2026-02-03,40
c1063,2026-02-05,40
c1063,2026-02-20,40
c1063,2026-03-01,40
c1063,2026-03-10,40
c1063,2026-04-09,40
c1063,2026-04-11,40
c1063,2026-05-05,40
c1063,2026-05-15,40
c1063,2026-06-02,40
c1063,2026-06-05,40
c1063,2026-06-08,40
c1063,2026-06-28,40
c1063,2026-06-30,40
c1063,2026-07-01,40
c1063,2026-07-05,40
c1063,2026-07-13,40
c1063,2026-08-09,40
c1063,2026-08-13,40
c1063,2026-08-22,40
c1063,2026-08-29,40
c1063,2026-09-06,40
c1063,2026-09-19,40
c1063,2026-09-24,40
c1066,2026-03-07,40
c1066,2026-03-08,40
c1066,2026-04-01,40
c1066,2026-04-10,40
c1066,2026-04-18,40
c1066,2026-05-28,40
c1066,2026-06-03,40
c1066,2026-06-17,40
c1066,2026-07-08,40
c1066,2026-08-07,40
c1066,2026-09-20,40
c1067,2025-12-15,40
c1068,2026-06-11,40
c1069,2026-02-17,40
c1070,2025-10-26,40
c1072,2026-01-02,40
c1073,2026-03-03,40
c1073,2026-03-04,40
c1073,2026-03-06,40
c1073,2026-03-07,40
c1073,2026-03-14,40
c1073,2026-03-26,40
c1073,2026-04-02,40
c1073,2026-04-07,40
c1073,2026-05-04,40
c1073,2026-05-20,40
c1073,2026-06-28,40
c1073,2026-07-27,40
c1073,2026-08-06,40
c1073,2026-08-21,40
c1073,2026-08-25,40
c1073,2026-08-26,40
c1073,2026-08-28,40
c1073,2026-09-05,40
c1073,2026-09-12,40
c1075,2026-01-27,40
c1077,2025-11-03,40
c1077,2025-11-19,40
c1077,2025-11-28,40
c1077,2025-12-16,40
c1077,2026-01-16,40
c1077,2026-02-20,40
c1077,2026-05-13,40
c1077,2026-05-17,40
c1077,2026-06-08,40
c1077,2026-08-23,40
c1079,2026-09-17,40
c1081,2025-10-27,40
c1082,2026-01-21,40
c1082,2026-01-31,40
c1082,2026-02-14,40
c1082,2026-03-02,40
c1082,2026-03-19,40
c1082,2026-03-22,40
c1082,2026-05-01,40
c1082,2026-05-02,40
c1082,2026-05-31,40
c1082,2026-07-08,40
c1082,2026-07-30,40
c1082,2026-08-06,40
c1082,2026-08-30,40
c1083,2025-10-09,40
c1083,2025-10-12,40
c1083,2025-10-13,40
c1083,2025-10-15,40
c1083,2025-10-17,40
c1083,2025-10-20,40
c1083,2025-10-29,40
c1083,2025-10-30,40
c1083,2025-11-08,40
c1083,2025-11-11,40
c1083,2025-11-12,40
c1083,2025-11-23,40
c1083,2025-11-30,40
c1083,2025-12-23,40
c1083,2025-12-24,40
c1083,2025-12-26,40
c1083,2025-12-31,40
c1083,2026-01-01,40
c1083,2026-01-14,40
c1083,2026-01-20,40
c1083,2026-01-22,40
c1083,2026-01-30,40
c1083,2026-02-04,40
c1083,2026-02-05,40
c1083,2026-02-09,40
c1083,2026-03-04,40
c1083,2026-03-12,40
c1083,2026-03-18,40
c1083,2026-04-10,40
c1083,2026-04-15,40
c1083,2026-04-16,40
c1083,2026-04-17,40
c1083,2026-04-26,40
c1083,2026-05-05,40
c1083,2026-05-11,40
c1083,2026-05-14,40
c1083,2026-05-16,40
c1083,2026-05-25,40
c1083,2026-05-26,40
c1083,2026-06-03,40
c1083,2026-06-05,40
c1083,2026-06-06,40
c1083,2026-06-13,40
c1083,2026-06-15,40
c1083,2026-06-16,40
c1083,2026-07-04,40
c1083,2026-07-12,40
c1083,2026-07-17,40
c1083,2026-07-21,40
c1083,2026-07-23,40
c1083,2026-08-02,40
c1083,2026-08-06,40
c1083,2026-08-10,40
c1083,2026-08-12,40
c1083,2026-08-13,40
c1083,2026-08-14,40
c1083,2026-08-16,40
c1083,2026-08-17,40
c1083,2026-08-19,40
c1083,2026-08-23,40
c1083,2026-08-28,40
c1083,2026-08-30,40
c1083,2026-09-01,40
c1083,2026-09-06,40
c1083,2026-09-09,40
c1083,2026-09-19,40
c1083,2026-09-23,40
c1083,2026-09-28,40
c1083,2026-09-29,40
c1084,2026-02-21,40
c1084,2026-07-16,40
c1084,2026-09-12,40
c1085,2026-08-03,40
c1086,2025-12-03,40
c1089,2026-01-04,40
c1089,2026-01-15,40
c1089,2026-02-12,40
c1089,2026-05-06,40
c1089,2026-06-23,40
c1089,2026-07-17,40
c1089,2026-08-24,40
c1089,2026-09-21,40
c1090,2026-03-08,40
c1090,2026-04-14,40
c1090,2026-09-06,40
c1090,2026-10-01,40
c1091,2026-01-19,40
c1091,2026-06-08,40
c1092,2025-11-20,40
c1093,2026-09-06,40
c1094,2026-03-29,40
c1096,2026-01-04,40
c1097,2026-06-13,40
c1100,2026-04-06,40
c1100,2026-05-14,40
c1100,2026-05-17,40
c1100,2026-05-22,40
c1100,2026-06-18,40
c1100,2026-07-12,40
c1100,2026-07-13,40
c1100,2026-07-15,40
c1100,2026-07-23,40
c1100,2026-08-30,40
c1100,2026-09-28,40
c1103,2026-09-25,40
c1105,2026-03-31,40
c1106,2025-10-25,40
c1107,2026-05-11,40
c1107,2026-08-20,40
c1109,2026-05-10,40
c1113,2026-02-16,40
c1113,2026-07-09,40
c1116,2026-06-24,40
c1116,2026-09-16,40
c1117,2025-10-09,40
c1117,2025-11-29,40
c1122,2025-10-31,40
c1125,2025-10-23,40
c1126,2026-04-17,40
c1126,2026-07-17,40
c1127,2026-03-18,40
c1128,2025-12-21,40
c1128,2026-01-13,40
c1128,2026-02-15,40
c1128,2026-06-20,40
c1128,2026-06-23,40
c1129,2026-01-03,40
c1129,2026-03-14,40
c1129,2026-05-19,40
c1129,2026-06-11,40
c1129,2026-07-04,40
c1129,2026-07-27,40
c1129,2026-09-17,40
c1129,2026-09-25,40
c1130,2026-05-11,40
c1131,2026-01-30,40
c1132,2025-12-20,40
c1134,2026-04-20,40
c1135,2026-09-17,40
c1136,2026-08-10,40
c1137,2025-12-24,40
c1137,2025-12-25,40
c1137,2026-01-09,40
c1137,2026-01-18,40
c1137,2026-03-20,40
c1137,2026-04-16,40
c1137,2026-05-24,40
c1137,2026-06-16,40
c1137,2026-07-03,40
c1137,2026-07-11,40
c1137,2026-08-15,40
c1137,2026-09-21,40
c1139,2025-12-31,40
c1139,2026-02-03,40
c1139,2026-02-19,40
c1139,2026-02-23,40
c1139,2026-02-26,40
c1139,2026-03-17,40
c1139,2026-03-22,40
c1139,2026-04-12,40
c1139,2026-05-01,40
c1139,2026-05-31,40
c1139,2026-07-17,40
c1139,2026-08-22,40
c1139,2026-09-15,40
c1140,2026-08-04,40
c1140,2026-08-29,40
c1140,2026-09-13,40
c1141,2025-12-28,40
c1143,2025-10-18,40
c1143,2026-02-04,40
c1144,2025-10-03,40
c1144,2025-10-04,40
c1144,2025-10-22,40
c1144,2025-10-27,40
c1144,2025-11-01,40
c1144,2025-11-08,40
c1144,2025-11-24,40
c1144,2025-11-26,40
c1144,2025-12-06,40
c1144,2025-12-23,40
c1144,2026-01-05,40
c1144,2026-01-27,40
c1144,2026-02-09,40
c1144,2026-02-22,40
c1144,2026-03-05,40
c1144,2026-04-02,40
c1144,2026-06-09,40
c1144,2026-07-06,40
c1144,2026-08-04,40
c1144,2026-08-22,40
c1144,2026-09-03,40
c1144,2026-09-05,40
c1144,2026-09-09,40
c1144,2026-09-23,40
c1145,2026-05-25,40
c1146,2025-11-10,40
c1146,2026-03-06,40
c1146,2026-10-02,40
c1148,2026-02-06,40
c1148,2026-02-14,40
c1148,2026-03-04,40
c1148,2026-04-05,40
c1148,2026-06-26,40
c1148,2026-09-09,40
c1150,2025-12-18,40
c1151,2026-08-02,40
c1155,2026-01-21,40
c1155,2026-02-05,40
c1155,2026-02-11,40
c1155,2026-03-14,40
c1155,2026-04-06,40
c1155,2026-07-04,40
c1155,2026-08-23,40
c1155,2026-08-31,40
c1155,2026-09-03,40
c1157,2026-05-24,40
c1158,2026-06-19,40
c1160,2026-09-11,40
c1162,2025-11-19,40
c1163,2026-03-18,40
c1163,2026-04-01,40
c1163,2026-05-04,40
c1163,2026-08-31,40
c1163,2026-09-02,40
c1164,2026-09-20,40
c1166,2026-05-23,40
c1167,2026-08-14,40
c1167,2026-09-01,40
c1168,2026-09-01,40
c1169,2026-03-27,40
c1169,2026-04-28,40
c1169,2026-05-15,40
c1170,2026-01-18,40
c1173,2026-03-28,40
c1173,2026-03-29,40
c1173,2026-07-06,40
c1174,2026-04-13,40
c1174,2026-05-01,40
c1174,2026-05-02,40
c1174,2026-05-08,40
c1174,2026-05-15,40
c1174,2026-07-27,40
c1174,2026-08-19,40
c1175,2025-12-22,40
c1177,2026-08-20,40
c1179,2025-12-21,40
c1179,2026-07-05,40
c1180,2026-03-17,40
c1181,2025-10-05,40
c1182,2025-10-29,40
c1182,2025-12-03,40
c1182,2026-06-21,40
c1182,2026-06-27,40
c1182,2026-08-13,40
c1182,2026-09-18,40
c1182,2026-09-25,40
c1184,2026-05-06,40
c1184,2026-05-23,40
c1184,2026-06-10,40
c1184,2026-06-15,40
c1184,2026-07-02,40
c1184,2026-07-04,40
c1184,2026-07-11,40
c1184,2026-07-26,40
c1184,2026-08-05,40
c1184,2026-08-27,40
c1185,2026-02-19,40
c1185,2026-02-23,40
c1185,2026-04-20,40
c1185,2026-06-02,40
c1185,2026-06-03,40
c1185,2026-06-07,40
c1185,2026-08-06,40
c1185,2026-09-30,40
c1186,2026-09-08,40
c1187,2026-06-19,40
c1188,2026-07-28,40
c1189,2025-10-25,40
c1189,2026-01-07,40
c1189,2026-02-13,40
c1189,2026-05-17,40
c1189,2026-07-11,40
c1189,2026-09-17,40
c1191,2026-06-23,40
c1192,2026-01-13,40
c1192,2026-03-06,40
c1192,2026-04-08,40
c1192,2026-05-04,40
c1193,2025-11-14,40
c1193,2026-01-24,40
c1193,2026-02-14,40
c1193,2026-06-28,40
c1193,2026-08-23,40
c1193,2026-08-24,40
c1194,2026-09-23,40
c1195,2026-08-04,40
c1195,2026-08-14,40
c1195,2026-08-19,40
c1195,2026-09-09,40
c1195,2026-09-15,40
c1196,2025-12-13,40
c1197,2026-07-20,40
c1198,2026-01-20,40
c1198,2026-02-02,40
c1198,2026-02-26,40
c1198,2026-03-14,40
c1198,2026-05-31,40
c1198,2026-06-04,40
c1198,2026-06-10,40
c1198,2026-08-19,40
c1199,2026-01-19,40
c1199,2026-05-23,40
c1199,2026-05-29,40
c1199,2026-08-11,40
