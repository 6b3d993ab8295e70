date,Class A,Bonds,Property,Gold,Class B,Short A,Newcomer
2023-03-03,-0.010,-0.009,0.011,-0.002,,,
2023-03-06,-0.020,0.001,-0.014,-0.004,,,
2023-03-07,-0.010,-0.006,0.005,0.001,,,
2023-03-08,0.005,0.004,0.005,-0.005,,,
2023-03-09,-0.014,-0.007,-0.019,0.009,,,
2023-03-10,-0.017,-0.001,-0.012,-0.015,,,
2023-03-13,0.004,-0.002,-0.002,-0.003,,,
2023-03-14,0.010,-0.006,0.012,0.009,,,
2023-03-15,-0.007,-0.010,-0.007,-0.018,,,
2023-03-16,0.035,0.000,-0.009,0.016,,,
2023-03-17,0.013,-0.006,0.000,0.000,,,
2023-03-20,0.008,0.004,-0.002,0.008,,,
2023-03-21,-0.014,0.008,-0.007,0.000,,,
2023-03-22,0.035,0.005,0.001,-0.008,,,
2023-03-23,-0.001,0.012,0.005,-0.012,,,
2023-03-24,0.013,0.002,0.008,-0.011,,,
2023-03-27,0.003,0.011,-0.030,-0.019,,,
2023-03-28,0.000,-0.009,-0.012,0.012,,,
2023-03-29,-0.012,-0.006,-0.018,0.012,,,
2023-03-30,0.002,-0.004,0.036,0.002,,,
2023-03-31,0.003,-0.003,-0.025,-0.005,,,
2023-04-03,0.008,-0.003,-0.006,-0.003,,,
2023-04-04,-0.004,-0.003,-0.014,0.000,,,
2023-04-05,0.036,0.025,0.010,0.008,,,
2023-04-06,0.019,0.000,0.000,0.002,,,
2023-04-07,0.012,-0.006,0.019,-0.003,,,
2023-04-10,0.007,0.012,-0.004,-0.003,,,
2023-04-11,0.015,-0.020,-0.007,0.010,,,
2023-04-12,0.013,0.018,0.012,-0.011,,,
2023-04-13,0.020,-0.005,-0.010,-0.005,,,
2023-04-14,-0.029,-0.013,-0.012,-0.011,,,
2023-04-17,0.007,-0.005,-0.030,0.021,,,
2023-04-18,-0.015,0.019,0.000,0.011,,,
2023-04-19,0.015,0.002,-0.005,0.009,,,
2023-04-20,-0.005,-0.006,0.011,0.018,,,
2023-04-21,0.046,0.007,0.046,-0.006,,,
2023-04-24,0.001,0.004,0.036,-0.003,,,
2023-04-25,-0.020,0.001,0.001,-0.029,,,
2023-04-26,0.002,-0.008,0.000,-0.021,,,
2023-04-27,0.018,0.001,-0.018,0.013,,,
2023-04-28,-0.019,0.013,0.014,-0.010,,,
2023-05-01,0.005,0.016,0.000,-0.008,,,
2023-05-02,-0.024,0.000,-0.030,0.015,,,
2023-05-03,-0.007,0.019,0.000,-0.017,,,
2023-05-04,0.006,-0.013,0.005,0.013,,,
2023-05-05,0.037,0.012,0.018,0.007,,,
2023-05-08,-0.022,0.009,-0.015,0.004,,,
2023-05-09,-0.024,-0.008,-0.037,-0.015,,,
2023-05-10,0.009,0.013,-0.018,0.002,,,
2023-05-11,-0.026,0.005,-0.004,-0.008,,,
2023-05-12,-0.002,0.005,0.013,0.001,,,
2023-05-15,-0.005,0.016,0.005,0.020,,,
2023-05-16,0.018,0.002,-0.011,-0.030,,,
2023-05-17,-0.008,0.011,0.013,0.004,,,
2023-05-18,-0.009,-0.012,-0.030,-0.002,,,
2023-05-19,0.018,-0.009,-0.013,-0.005,,,
2023-05-22,0.010,0.001,0.001,0.021,,,
2023-05-23,0.012,0.013,-0.011,-0.009,,,
2023-05-24,-0.032,0.007,0.010,0.015,,,
2023-05-25,0.002,0.014,0.014,-0.015,,,
2023-05-26,-0.057,-0.014,0.022,-0.012,,,
2023-05-29,-0.031,0.012,-0.006,0.004,,,
2023-05-30,0.021,0.014,-0.024,-0.019,,,
2023-05-31,0.019,0.010,0.002,0.015,,,
2023-06-01,0.012,-0.023,-0.012,0.006,,,
2023-06-02,0.015,0.001,0.000,0.021,,,
2023-06-05,-0.010,-0.005,-0.002,0.010,,,
2023-06-06,0.015,0.005,-0.010,-0.017,,,
2023-06-07,0.028,0.009,-0.019,0.014,,,
2023-06-08,-0.003,0.005,0.016,0.023,,,
2023-06-09,-0.004,0.010,0.001,0.000,,,
2023-06-12,-0.026,-0.013,-0.021,0.017,,,
2023-06-13,0.010,0.001,-0.003,-0.004,,,
2023-06-14,0.035,-0.011,0.006,-0.018,,,
2023-06-15,0.025,0.005,0.017,0.008,,,
2023-06-16,0.041,0.002,-0.015,0.009,,,
2023-06-19,-0.011,-0.005,0.005,-0.010,,,
2023-06-20,-0.004,0.003,0.009,0.012,,,
2023-06-21,-0.004,0.003,-0.004,0.003,,,
2023-06-22,-0.023,-0.001,-0.012,-0.002,,,
2023-06-23,0.000,0.005,0.007,-0.016,,,
2023-06-26,0.024,0.005,-0.005,0.006,,,
2023-06-27,-0.008,-0.007,0.009,-0.013,,,
2023-06-28,0.004,-0.001,-0.013,-0.023,,,
2023-06-29,0.009,0.000,-0.003,-0.016,,,
2023-06-30,0.007,-0.009,-0.018,-0.017,,,
2023-07-03,0.013,0.004,-0.003,0.004,,,
2023-07-04,-0.022,-0.006,-0.014,0.014,,,
2023-07-05,-0.008,-0.002,-0.010,0.006,,,
2023-07-06,-0.013,-0.011,0.025,-0.021,,,
2023-07-07,0.001,0.001,0.007,0.013,,,
2023-07-10,0.017,0.035,0.033,0.004,,,
2023-07-11,0.031,0.000,0.003,-0.006,,,
2023-07-12,0.021,-0.002,-0.022,0.004,,,
2023-07-13,0.017,-0.002,0.005,-0.020,,,
2023-07-14,0.035,0.000,-0.005,0.002,,,
2023-07-17,-0.032,-0.012,-0.005,-0.021,,,
2023-07-18,-0.011,-0.018,-0.015,-0.006,,,
2023-07-19,0.018,0.007,0.017,0.014,,,
2023-07-20,0.013,0.000,-0.016,-0.004,,,
2023-07-21,0.000,0.003,-0.003,0.027,,,
2023-07-24,0.021,-0.008,0.007,0.017,,,
2023-07-25,0.019,-0.006,-0.009,-0.019,,,
2023-07-26,-0.059,0.004,-0.027,-0.005,,,
2023-07-27,-0.022,0.006,-0.021,0.019,,,
2023-07-28,0.006,0.002,0.001,-0.014,,,
2023-07-31,0.032,-0.003,-0.012,-0.013,,,
2023-08-01,0.011,0.008,-0.006,0.000,,,
2023-08-02,0.027,-0.018,-0.005,-0.019,,,
2023-08-03,0.019,0.000,0.021,0.009,,,
2023-08-04,0.031,-0.009,-0.013,0.006,,,
2023-08-07,0.003,0.002,-0.007,-0.012,,,
2023-08-08,-0.027,-0.014,0.008,0.007,,,
2023-08-09,-0.014,0.009,0.008,0.008,,,
2023-08-10,0.005,-0.004,0.026,0.012,,,
2023-08-11,0.017,-0.002,0.009,0.012,,,
2023-08-14,0.005,0.012,-0.014,0.005,,,
2023-08-15,0.009,-0.009,0.011,-0.005,,,
2023-08-16,0.005,-0.012,0.003,0.001,,,
2023-08-17,0.003,0.011,-0.006,-0.001,,,
2023-08-18,-0.005,0.012,0.010,0.004,,,
2023-08-21,0.029,-0.013,0.011,-0.004,,,
2023-08-22,0.022,0.012,0.011,0.006,,,
2023-08-23,-0.006,-0.003,-0.019,-0.008,,,
2023-08-24,-0.025,-0.001,0.010,-0.017,,,
2023-08-25,-0.025,0.022,0.015,-0.001,,,
2023-08-28,-0.002,0.010,0.010,-0.001,,,
2023-08-29,-0.008,0.012,-0.006,0.006,,,
2023-08-30,-0.005,-0.003,-0.001,-0.009,,,
2023-08-31,-0.029,-0.002,0.000,-0.015,,,
2023-09-01,0.002,-0.008,-0.027,0.002,,,
2023-09-04,-0.021,0.001,-0.001,0.010,,,
2023-09-05,-0.006,-0.023,-0.001,0.009,,,
2023-09-06,0.018,-0.006,-0.003,0.011,,,
2023-09-07,-0.040,-0.003,0.001,0.022,,,
2023-09-08,0.023,0.008,-0.020,-0.001,,,
2023-09-11,-0.008,-0.011,-0.003,0.001,,,
2023-09-12,-0.023,0.004,-0.014,0.007,,,
2023-09-13,0.008,0.003,-0.004,0.004,,,
2023-09-14,0.007,-0.004,-0.023,-0.011,,,
2023-09-15,0.024,0.004,-0.005,-0.011,,,
2023-09-18,0.018,0.005,0.006,0.007,,,
2023-09-19,0.009,0.006,-0.001,0.006,,,
2023-09-20,-0.020,-0.010,-0.018,0.012,,,
2023-09-21,0.027,0.003,0.022,0.005,,,
2023-09-22,-0.013,-0.014,-0.011,0.009,,,
2023-09-25,-0.012,-0.011,-0.006,-0.010,,,
2023-09-26,0.017,0.003,0.009,-0.011,,,
2023-09-27,-0.021,0.000,0.029,0.010,,,
2023-09-28,-0.039,0.003,0.004,0.023,,,
2023-09-29,0.026,0.010,0.008,0.010,,,
2023-10-02,-0.005,0.004,0.016,0.000,,,
2023-10-03,0.039,0.002,0.010,0.012,,,
2023-10-04,-0.009,0.005,0.031,-0.028,,,
2023-10-05,0.011,-0.014,-0.025,0.020,,,
2023-10-06,0.021,0.022,0.005,-0.023,,,
2023-10-09,-0.004,-0.005,-0.002,-0.013,,,
2023-10-10,0.012,-0.002,0.004,-0.030,,,
2023-10-11,-0.019,-0.007,0.012,-0.001,,,
2023-10-12,-0.006,-0.021,0.007,-0.001,,,
2023-10-13,0.034,0.004,-0.004,-0.029,,,
2023-10-16,0.008,-0.010,0.007,0.011,,,
2023-10-17,0.019,0.007,-0.018,-0.012,,,
2023-10-18,-0.029,-0.010,0.010,0.014,,,
2023-10-19,-0.012,-0.013,0.000,0.001,,,
2023-10-20,-0.024,0.004,-0.002,-0.029,,,
2023-10-23,-0.016,-0.009,-0.019,-0.008,,,
2023-10-24,0.021,-0.001,-0.011,0.001,,,
2023-10-25,0.023,0.005,0.007,-0.003,,,
2023-10-26,0.003,0.003,0.005,0.005,,,
2023-10-27,0.004,0.013,0.002,0.013,,,
2023-10-30,0.023,0.018,-0.008,0.025,,,
2023-10-31,-0.007,-0.004,0.035,-0.016,,,
2023-11-01,-0.004,-0.011,0.007,0.006,,,
2023-11-02,-0.020,0.003,0.006,-0.010,,,
2023-11-03,0.002,-0.007,-0.007,0.005,,,
2023-11-06,0.001,0.004,-0.001,-0.002,,,
2023-11-07,0.014,-0.006,0.014,-0.005,,,
2023-11-08,-0.012,0.004,0.005,0.006,,,
2023-11-09,0.002,0.000,-0.019,0.016,,,
2023-11-10,0.018,-0.023,0.016,0.024,,,
2023-11-13,0.010,-0.012,-0.021,-0.014,,,
2023-11-14,-0.001,-0.008,0.015,-0.010,,,
2023-11-15,-0.008,-0.007,-0.026,-0.001,,,
2023-11-16,-0.031,0.019,0.008,0.002,,,
2023-11-17,-0.013,-0.001,-0.025,0.000,,,
2023-11-20,-0.032,0.007,-0.006,0.019,,,
2023-11-21,-0.025,-0.003,-0.007,-0.001,,,
2023-11-22,-0.022,-0.007,0.011,0.015,,,
2023-11-23,0.010,0.001,-0.028,0.017,,,
2023-11-24,-0.015,-0.007,-0.025,-0.005,,,
2023-11-27,-0.016,-0.006,-0.014,-0.004,,,
2023-11-28,0.021,0.000,0.002,0.001,,,
2023-11-29,0.041,-0.008,0.005,0.009,,,
2023-11-30,0.004,-0.011,-0.031,-0.009,,,
2023-12-01,-0.017,0.004,-0.001,-0.001,,,
2023-12-04,0.020,0.015,-0.014,0.001,,,
2023-12-05,-0.002,-0.014,0.006,0.004,,,
2023-12-06,0.011,0.010,-0.011,-0.015,,,
2023-12-07,-0.002,-0.016,0.002,-0.019,,,
2023-12-08,-0.011,0.008,-0.004,0.002,,,
2023-12-11,0.034,-0.009,-0.005,0.004,,,
2023-12-12,-0.004,0.009,-0.001,-0.015,,,
2023-12-13,-0.009,-0.013,-0.022,0.009,,,
2023-12-14,-0.021,-0.001,0.021,0.003,,,
2023-12-15,0.012,-0.012,0.034,0.013,,,
2023-12-18,0.030,0.018,-0.039,0.002,,,
2023-12-19,-0.021,0.008,-0.001,0.014,,,
2023-12-20,0.024,-0.019,-0.022,0.002,,,
2023-12-21,0.000,0.002,0.030,-0.015,,,
2023-12-22,0.010,0.005,0.007,-0.002,,,
2023-12-25,-0.044,-0.002,0.005,0.007,,,
2023-12-26,0.008,-0.006,0.005,0.010,,,
2023-12-27,0.000,0.005,-0.002,-0.008,,,
2023-12-28,-0.008,-0.001,0.022,0.003,,,
2023-12-29,0.022,-0.006,-0.023,-0.003,,,
2024-01-01,-0.005,-0.007,0.017,0.007,,,
2024-01-02,-0.026,-0.016,0.009,-0.012,,,
2024-01-03,0.002,0.013,-0.016,0.013,,,
2024-01-04,-0.019,-0.006,0.009,0.002,,,
2024-01-05,-0.011,-0.010,0.024,0.001,,,
2024-01-08,0.042,0.007,-0.007,-0.022,,,
2024-01-09,0.009,0.005,0.011,0.003,,,
2024-01-10,-0.007,0.002,-0.007,-0.001,,,
2024-01-11,-0.032,-0.006,0.016,0.008,,,
2024-01-12,0.019,0.009,-0.031,-0.014,,,
2024-01-15,-0.003,-0.017,-0.005,-0.001,,,
2024-01-16,0.016,-0.014,-0.019,0.018,,,
2024-01-17,-0.014,-0.002,0.003,-0.016,,,
2024-01-18,0.018,0.007,0.028,0.000,,,
2024-01-19,0.004,0.005,0.002,0.002,,,
2024-01-22,0.035,0.008,-0.021,0.011,,,
2024-01-23,-0.013,0.008,0.004,0.004,,,
2024-01-24,-0.030,0.009,0.008,0.008,,,
2024-01-25,0.005,-0.007,0.006,-0.001,,,
2024-01-26,0.010,-0.002,0.000,0.002,,,
2024-01-29,0.007,-0.012,0.001,-0.002,,,
2024-01-30,0.019,-0.002,-0.008,0.015,,,
2024-01-31,0.000,0.006,0.009,0.001,,,
2024-02-01,-0.015,0.018,-0.010,0.004,,,
2024-02-02,-0.001,-0.010,0.002,0.010,,,
2024-02-05,0.024,-0.011,0.013,-0.019,,,
2024-02-06,-0.003,0.009,0.000,0.015,,,
2024-02-07,-0.010,-0.010,-0.003,0.018,,,
2024-02-08,-0.026,-0.009,-0.020,0.034,,,
2024-02-09,-0.005,0.002,0.004,0.009,,,
2024-02-12,-0.003,0.017,-0.035,0.020,,,
2024-02-13,0.022,0.013,0.020,0.004,,,
2024-02-14,-0.011,-0.006,0.001,0.023,,,
2024-02-15,-0.021,0.002,-0.005,0.009,,,
2024-02-16,-0.016,0.019,0.019,0.002,,,
2024-02-19,-0.020,0.021,0.001,-0.041,,,
2024-02-20,-0.001,0.003,-0.012,0.006,,,
2024-02-21,0.000,0.013,-0.016,-0.002,,,
2024-02-22,0.016,-0.003,0.019,-0.002,,,
2024-02-23,0.022,0.003,0.001,-0.003,,,
2024-02-26,-0.004,-0.004,0.013,0.009,,,
2024-02-27,-0.014,-0.001,-0.020,-0.006,,,
2024-02-28,0.009,-0.005,0.008,-0.022,,,
2024-02-29,-0.015,0.001,0.015,-0.014,,,
2024-03-01,-0.002,0.007,0.008,-0.014,,,
2024-03-04,-0.014,0.017,0.021,-0.003,,,
2024-03-05,0.007,-0.004,0.021,0.007,,,
2024-03-06,-0.014,0.011,0.005,0.009,,,
2024-03-07,0.002,0.006,0.027,0.007,,,
2024-03-08,-0.022,0.007,-0.018,-0.019,,,
2024-03-11,0.007,-0.001,0.043,-0.004,,,
2024-03-12,-0.008,0.016,0.021,-0.012,,,
2024-03-13,0.020,-0.001,0.005,0.004,,,
2024-03-14,-0.016,-0.007,-0.012,0.021,,,
2024-03-15,0.016,0.001,0.017,0.006,,,
2024-03-18,-0.023,0.008,0.015,-0.016,,,
2024-03-19,0.016,0.007,0.020,0.007,,,
2024-03-20,0.003,-0.025,-0.036,-0.006,,,
2024-03-21,-0.018,-0.004,0.013,-0.001,,,
2024-03-22,-0.020,-0.003,-0.029,-0.006,,,
2024-03-25,0.010,-0.003,-0.020,0.011,,,
2024-03-26,-0.002,-0.004,-0.005,-0.028,,,
2024-03-27,0.020,-0.002,-0.013,0.013,,,
2024-03-28,-0.011,-0.001,-0.034,-0.012,,,
2024-03-29,-0.030,0.014,0.009,0.020,,,
2024-04-01,-0.005,-0.011,0.011,0.014,,,
2024-04-02,0.013,-0.002,0.017,0.019,,,
2024-04-03,0.021,0.009,0.021,0.006,,,
2024-04-04,0.030,0.014,-0.008,-0.023,,,
2024-04-05,0.027,-0.018,0.026,0.002,,,
2024-04-08,-0.023,0.001,-0.002,-0.004,,,
2024-04-09,0.028,0.012,0.004,-0.007,,,
2024-04-10,0.012,-0.001,-0.007,0.016,,,
2024-04-11,0.026,-0.008,0.018,0.011,,,
2024-04-12,-0.002,-0.010,-0.010,-0.015,,,
2024-04-15,0.014,0.002,-0.010,-0.004,,,
2024-04-16,0.007,0.015,0.026,-0.016,,,
2024-04-17,-0.025,0.009,0.003,-0.014,,,
2024-04-18,-0.005,0.005,-0.003,0.002,,,
2024-04-19,-0.018,0.001,-0.002,-0.009,,,
2024-04-22,0.003,-0.011,0.009,0.010,,,
2024-04-23,0.006,0.003,-0.020,-0.018,,,
2024-04-24,-0.047,-0.005,0.006,0.007,,,
2024-04-25,-0.009,0.005,-0.015,-0.033,,,
2024-04-26,-0.008,0.007,-0.009,0.001,,,
2024-04-29,0.035,-0.010,-0.006,-0.024,,,
2024-04-30,0.025,-0.002,-0.009,-0.003,,,
2024-05-01,-0.017,-0.005,0.006,-0.005,,,
2024-05-02,0.023,0.015,0.006,0.003,,,
2024-05-03,0.049,-0.008,-0.025,0.003,,,
2024-05-06,-0.003,-0.012,-0.010,-0.021,,,
2024-05-07,-0.021,-0.004,-0.015,0.001,,,
2024-05-08,0.037,-0.005,-0.017,0.013,,,
2024-05-09,0.026,0.006,-0.011,0.018,,,
2024-05-10,0.002,-0.011,-0.011,-0.032,,,
2024-05-13,0.011,0.008,0.038,-0.001,,,
2024-05-14,0.010,-0.002,0.010,0.007,,,
2024-05-15,0.009,0.001,-0.004,0.010,,,
2024-05-16,0.007,0.020,0.014,0.021,,,
2024-05-17,0.002,-0.007,-0.018,0.006,,,
2024-05-20,-0.031,-0.002,-0.017,-0.016,,,
2024-05-21,0.015,-0.016,-0.003,-0.002,,,
2024-05-22,-0.014,0.007,-0.007,0.019,,,
2024-05-23,0.009,0.014,0.006,0.000,,,
2024-05-24,0.044,0.010,-0.014,-0.009,,,
2024-05-27,-0.027,-0.008,-0.001,0.006,,,
2024-05-28,0.027,0.004,0.020,0.008,,,
2024-05-29,0.045,0.004,0.037,0.030,,,
2024-05-30,-0.036,0.000,0.007,0.001,,,
2024-05-31,0.038,0.004,0.007,-0.006,,,
2024-06-03,0.003,-0.003,-0.008,0.020,,,
2024-06-04,0.015,0.017,-0.011,-0.006,,,
2024-06-05,-0.033,0.022,-0.013,-0.002,,,
2024-06-06,-0.042,0.007,0.009,0.023,,,
2024-06-07,0.015,0.002,-0.023,-0.019,,,
2024-06-10,-0.013,0.017,-0.019,-0.004,,,
2024-06-11,0.004,-0.013,-0.006,0.010,,,
2024-06-12,-0.017,0.021,-0.001,0.022,,,
2024-06-13,-0.001,-0.013,0.007,-0.009,,,
2024-06-14,-0.021,-0.006,0.009,0.001,,,
2024-06-17,-0.039,0.002,0.021,-0.012,,,
2024-06-18,-0.003,-0.004,-0.022,0.004,,,
2024-06-19,0.006,0.013,0.016,-0.009,,,
2024-06-20,0.034,0.005,-0.027,0.006,,,
2024-06-21,0.012,-0.006,0.029,-0.007,,,
2024-06-24,-0.026,0.002,-0.012,0.005,,,
2024-06-25,-0.011,0.003,0.045,-0.003,,,
2024-06-26,0.006,-0.001,0.043,0.013,,,
2024-06-27,0.018,0.009,0.016,-0.003,,,
2024-06-28,-0.016,0.013,-0.018,0.015,,,
2024-07-01,-0.038,0.011,0.034,0.008,,,
2024-07-02,-0.033,-0.013,0.002,-0.025,,,
2024-07-03,-0.003,-0.016,0.021,-0.014,,,
2024-07-04,-0.013,0.003,-0.012,0.011,,,
2024-07-05,0.010,-0.007,0.018,-0.003,,,
2024-07-08,-0.038,0.014,0.010,0.005,,,
2024-07-09,-0.023,-0.003,-0.002,0.004,,,
2024-07-10,0.002,0.023,0.022,0.006,,,
2024-07-11,0.011,0.005,0.006,0.003,,,
2024-07-12,0.011,0.010,-0.001,-0.014,,,
2024-07-15,-0.003,0.002,-0.012,0.002,,,
2024-07-16,-0.036,0.010,-0.012,0.007,,,
2024-07-17,-0.061,0.003,0.003,-0.007,,,
2024-07-18,0.013,0.000,0.001,-0.001,,,
2024-07-19,0.000,-0.007,-0.015,-0.008,,,
2024-07-22,-0.014,-0.005,0.019,-0.008,,,
2024-07-23,0.024,-0.001,0.016,-0.002,,,
2024-07-24,-0.023,-0.004,-0.001,0.013,,,
2024-07-25,-0.004,0.015,0.019,-0.009,,,
2024-07-26,0.042,-0.009,0.006,0.002,,,
2024-07-29,0.031,0.009,0.016,-0.002,,,
2024-07-30,0.032,0.003,-0.004,0.006,,,
2024-07-31,0.025,-0.002,0.025,0.004,,,
2024-08-01,0.033,-0.011,-0.011,-0.003,,,
2024-08-02,-0.007,0.011,0.009,-0.005,,,
2024-08-05,-0.043,0.003,0.000,0.028,,,
2024-08-06,-0.009,0.010,-0.001,0.010,,,
2024-08-07,0.016,-0.007,0.011,-0.024,,,
2024-08-08,0.073,0.007,0.016,0.010,,,
2024-08-09,0.014,0.007,0.003,0.002,,,
2024-08-12,-0.001,0.003,0.007,0.003,,,
2024-08-13,-0.019,-0.007,-0.018,0.004,,,
2024-08-14,0.021,-0.006,0.005,0.002,,,
2024-08-15,0.019,0.001,-0.029,-0.008,,,
2024-08-16,0.027,-0.003,-0.017,0.003,,,
2024-08-19,-0.003,-0.010,0.017,0.001,,,
2024-08-20,0.021,-0.005,0.005,0.010,,,
2024-08-21,0.021,0.000,-0.005,-0.014,,,
2024-08-22,-0.032,-0.013,-0.026,-0.003,,,
2024-08-23,0.000,0.003,0.016,-0.025,,,
2024-08-26,-0.018,0.009,0.025,0.006,,,
2024-08-27,-0.062,-0.006,0.021,0.014,,,
2024-08-28,-0.021,0.000,0.019,0.012,,,
2024-08-29,0.002,-0.007,0.000,-0.004,,,
2024-08-30,0.002,0.016,0.000,0.013,,,
2024-09-02,0.002,0.020,0.014,0.012,,,
2024-09-03,0.002,0.009,-0.017,-0.005,,,
2024-09-04,-0.034,0.004,-0.016,0.005,,,
2024-09-05,0.006,-0.010,0.020,-0.006,,,
2024-09-06,0.022,0.000,0.003,0.024,,,
2024-09-09,0.040,0.010,0.004,0.002,,,
2024-09-10,-0.003,-0.009,-0.011,0.001,,,
2024-09-11,0.007,0.009,0.003,-0.015,,,
2024-09-12,-0.001,-0.003,-0.020,-0.012,,,
2024-09-13,-0.064,-0.002,-0.022,-0.003,,,
2024-09-16,0.047,-0.008,0.008,0.002,,,
2024-09-17,0.005,-0.026,0.009,-0.021,,,
2024-09-18,-0.037,-0.013,-0.009,-0.016,,,
2024-09-19,0.005,0.016,0.004,-0.004,,,
2024-09-20,0.037,-0.010,-0.008,-0.004,,,
2024-09-23,0.003,0.007,0.004,-0.018,,,
2024-09-24,-0.021,-0.011,-0.010,-0.001,,,
2024-09-25,0.001,-0.012,-0.008,0.017,,,
2024-09-26,-0.015,0.015,-0.022,-0.026,,,
2024-09-27,-0.018,0.007,-0.019,0.007,,,
2024-09-30,-0.005,-0.015,-0.020,-0.002,,,
2024-10-01,0.003,-0.002,0.017,-0.004,,,
2024-10-02,0.003,0.016,-0.007,-0.004,,,
2024-10-03,0.021,0.003,0.012,0.011,,,
2024-10-04,-0.015,0.007,0.015,0.013,,,
2024-10-07,-0.005,0.001,-0.008,-0.002,,,
2024-10-08,0.032,0.019,-0.025,-0.019,,,
2024-10-09,-0.011,-0.002,0.003,-0.016,,,
2024-10-10,0.009,0.002,-0.009,-0.005,,,
2024-10-11,-0.003,-0.023,-0.030,0.011,,,
2024-10-14,0.015,-0.013,-0.005,-0.003,,,
2024-10-15,0.019,-0.008,-0.045,-0.006,,,
2024-10-16,0.004,0.014,0.008,0.012,,,
2024-10-17,-0.018,0.015,-0.031,-0.008,,,
2024-10-18,0.015,0.003,-0.002,0.008,,,
2024-10-21,0.013,0.004,0.014,0.013,,,
2024-10-22,0.025,0.002,-0.006,0.005,,,
2024-10-23,-0.008,-0.006,0.028,0.008,,,
2024-10-24,-0.020,0.000,-0.038,0.009,,,
2024-10-25,-0.005,0.006,-0.030,0.030,,,
2024-10-28,-0.011,-0.002,-0.009,0.009,,,
2024-10-29,0.009,0.008,-0.008,-0.018,,,
2024-10-30,0.010,-0.030,0.008,0.001,,,
2024-10-31,0.021,0.000,-0.014,-0.013,,,
2024-11-01,0.026,-0.001,0.009,-0.008,,,
2024-11-04,-0.026,0.002,-0.005,0.003,,,
2024-11-05,0.000,0.010,0.005,-0.008,,,
2024-11-06,0.015,0.011,-0.026,0.011,,,
2024-11-07,-0.016,-0.005,-0.017,0.016,,,
2024-11-08,0.004,0.003,-0.005,0.005,,,
2024-11-11,-0.007,0.000,0.015,0.001,,,
2024-11-12,-0.004,0.007,0.016,-0.004,,,
2024-11-13,-0.025,-0.011,-0.003,0.012,,,
2024-11-14,-0.008,-0.018,0.018,-0.010,,,
2024-11-15,0.026,-0.009,0.013,0.018,,,
2024-11-18,0.016,0.010,0.005,-0.010,,,
2024-11-19,-0.027,0.008,0.006,0.003,,,
2024-11-20,-0.004,0.008,0.001,-0.011,,,
2024-11-21,-0.025,-0.027,0.023,-0.002,,,
2024-11-22,0.013,0.005,-0.017,-0.021,,,
2024-11-25,0.007,0.004,-0.006,-0.015,,,
2024-11-26,0.014,0.014,0.003,-0.018,,,
2024-11-27,0.032,0.017,0.001,0.011,,,
2024-11-28,0.001,0.020,-0.024,-0.005,,,
2024-11-29,0.039,-0.007,-0.017,0.000,,,
2024-12-02,-0.010,-0.015,-0.017,0.028,,,
2024-12-03,0.004,0.013,-0.039,-0.007,,,
2024-12-04,-0.001,-0.003,0.016,0.000,,,
2024-12-05,-0.030,-0.006,0.002,0.018,,,
2024-12-06,-0.014,0.009,0.002,0.008,,,
2024-12-09,-0.038,0.012,-0.025,-0.010,,,
2024-12-10,-0.042,0.017,0.002,-0.016,,,
2024-12-11,0.002,-0.003,-0.006,0.007,,,
2024-12-12,-0.013,0.022,0.013,0.000,,,
2024-12-13,0.009,-0.018,-0.009,0.005,,,
2024-12-16,0.041,0.001,-0.020,-0.004,,,
2024-12-17,-0.009,-0.002,-0.009,-0.001,,,
2024-12-18,0.017,0.001,-0.006,0.010,,,
2024-12-19,0.004,-0.002,-0.016,-0.009,,,
2024-12-20,0.004,0.028,0.004,0.009,,,
2024-12-23,0.013,0.009,0.013,-0.005,,,
2024-12-24,-0.017,0.016,-0.010,0.007,,,
2024-12-25,0.009,0.001,-0.013,-0.010,,,
2024-12-26,0.006,-0.006,-0.023,-0.007,,,
2024-12-27,-0.017,0.025,0.013,0.014,,,
2024-12-30,0.016,0.020,-0.006,0.020,,,
2024-12-31,0.008,0.011,-0.004,-0.001,,,
2025-01-01,-0.004,0.011,0.014,-0.011,,,
2025-01-02,-0.011,0.010,-0.005,-0.004,,,
2025-01-03,-0.013,0.004,0.028,-0.003,,,
2025-01-06,-0.005,0.001,-0.003,0.008,,,
2025-01-07,0.040,0.016,-0.021,-0.011,,,
2025-01-08,-0.011,-0.008,0.027,0.006,,,
2025-01-09,-0.003,0.014,-0.009,-0.013,,,
2025-01-10,0.004,0.015,-0.001,0.033,,,
2025-01-13,-0.023,0.008,0.005,0.005,,,
2025-01-14,-0.024,0.003,0.001,-0.014,,,
2025-01-15,-0.008,0.006,-0.019,-0.004,,,
2025-01-16,0.002,-0.003,0.012,0.005,,,
2025-01-17,-0.021,0.002,-0.013,-0.020,,,
2025-01-20,0.022,-0.006,-0.004,0.000,,,
2025-01-21,0.010,0.006,-0.019,-0.008,,,
2025-01-22,-0.017,0.013,0.000,0.018,,,
2025-01-23,-0.007,-0.007,-0.002,0.015,,,
2025-01-24,0.009,-0.011,-0.014,-0.012,,,
2025-01-27,0.050,-0.015,-0.013,0.000,,,
2025-01-28,0.002,-0.008,0.003,0.013,,,
2025-01-29,0.001,0.014,-0.016,0.021,,,
2025-01-30,-0.021,0.003,-0.014,-0.009,,,
2025-01-31,0.006,-0.001,-0.007,-0.007,,,
2025-02-03,0.021,-0.016,0.016,0.000,,,
2025-02-04,0.042,-0.007,0.013,0.013,,,
2025-02-05,-0.031,0.000,-0.016,-0.013,,,
2025-02-06,0.024,0.003,-0.017,0.005,,,
2025-02-07,-0.031,0.010,0.019,0.000,,,
2025-02-10,-0.037,-0.009,0.000,0.010,,,
2025-02-11,-0.013,-0.007,0.002,-0.006,,,
2025-02-12,0.007,0.010,0.004,0.004,,,
2025-02-13,-0.012,-0.002,0.010,-0.030,,,
2025-02-14,0.018,-0.015,-0.003,-0.005,,,
2025-02-17,0.020,-0.013,-0.019,0.000,,,
2025-02-18,0.010,-0.012,-0.011,-0.034,,,
2025-02-19,0.008,-0.008,-0.018,-0.001,,,
2025-02-20,-0.007,-0.002,0.020,-0.011,,,
2025-02-21,0.005,0.004,-0.003,0.005,,,
2025-02-24,-0.023,-0.003,0.004,0.001,,,
2025-02-25,0.010,0.021,0.008,-0.017,,,
2025-02-26,0.010,-0.006,-0.018,-0.020,,,
2025-02-27,0.037,-0.010,0.003,-0.009,,,
2025-02-28,-0.015,-0.016,-0.009,0.000,,,
2025-03-03,-0.008,-0.008,-0.008,0.000,,,
2025-03-04,-0.015,-0.004,-0.008,-0.006,,,
2025-03-05,0.007,-0.001,0.000,-0.020,,,
2025-03-06,0.025,0.000,-0.029,-0.006,,,
2025-03-07,-0.023,0.007,0.004,-0.006,,,
2025-03-10,0.042,-0.005,-0.033,-0.003,,,
2025-03-11,-0.010,-0.009,-0.010,0.004,,,
2025-03-12,0.033,-0.003,-0.004,0.015,,,
2025-03-13,0.004,0.017,0.002,-0.020,,,
2025-03-14,-0.028,0.004,0.020,-0.001,,,
2025-03-17,0.018,0.005,-0.012,-0.003,,,
2025-03-18,0.019,-0.010,0.017,-0.010,,,
2025-03-19,0.017,-0.010,0.011,0.015,,,
2025-03-20,-0.008,-0.030,0.009,0.021,,,
2025-03-21,0.002,0.014,-0.004,0.012,,,
2025-03-24,-0.012,-0.002,0.008,0.003,,,
2025-03-25,-0.009,0.002,-0.006,-0.016,,,
2025-03-26,-0.030,-0.017,-0.005,-0.009,,,
2025-03-27,-0.018,-0.006,0.002,0.016,,,
2025-03-28,0.002,0.012,0.013,0.004,,,
2025-03-31,-0.009,-0.003,0.012,-0.024,,,
2025-04-01,-0.009,-0.004,0.017,-0.002,,,
2025-04-02,0.048,0.001,-0.011,-0.006,,,
2025-04-03,0.009,-0.016,-0.032,-0.007,,,
2025-04-04,-0.001,-0.001,0.019,0.006,,,
2025-04-07,-0.004,0.002,-0.024,-0.007,,,
2025-04-08,0.021,-0.015,-0.011,-0.002,,,
2025-04-09,0.020,0.015,0.018,0.000,,,
2025-04-10,0.008,-0.004,0.011,0.003,,,
2025-04-11,0.023,0.004,-0.009,-0.009,,,
2025-04-14,0.007,0.006,-0.025,-0.009,,,
2025-04-15,0.028,0.002,-0.013,-0.012,,,
2025-04-16,-0.013,-0.020,0.009,0.011,,,
2025-04-17,-0.027,-0.006,-0.021,-0.009,,,
2025-04-18,0.009,-0.003,0.021,0.015,,,
2025-04-21,0.001,0.012,0.009,0.012,,,
2025-04-22,-0.001,0.010,-0.012,0.001,,,
2025-04-23,-0.034,-0.014,-0.026,0.001,,,
2025-04-24,-0.027,-0.004,0.020,-0.006,,,
2025-04-25,0.006,-0.007,0.018,0.021,,,
2025-04-28,0.009,0.009,0.005,0.011,,,
2025-04-29,0.032,0.010,0.040,-0.018,,,
2025-04-30,0.014,0.018,-0.024,0.007,,,
2025-05-01,-0.012,0.025,-0.024,0.005,,,
2025-05-02,-0.012,-0.002,0.021,-0.008,,,
2025-05-05,0.018,0.000,-0.019,-0.009,,,
2025-05-06,0.005,0.001,0.020,0.036,,,
2025-05-07,0.038,-0.006,-0.015,-0.007,,,
2025-05-08,0.000,0.013,-0.002,0.006,,,
2025-05-09,0.005,-0.012,0.002,0.001,,,
2025-05-12,-0.014,-0.007,-0.002,-0.009,,,
2025-05-13,-0.028,-0.003,-0.008,-0.004,,,
2025-05-14,-0.002,-0.008,-0.031,0.000,,,
2025-05-15,-0.007,0.010,0.013,0.004,,,
2025-05-16,-0.007,0.008,0.005,0.000,,,
2025-05-19,0.012,-0.009,-0.005,0.015,,,
2025-05-20,0.023,0.001,0.001,-0.025,,,
2025-05-21,-0.017,-0.001,0.002,0.010,,,
2025-05-22,-0.004,-0.002,-0.025,0.015,,,
2025-05-23,-0.013,0.013,0.003,0.003,,,
2025-05-26,-0.014,-0.002,-0.003,-0.005,,,
2025-05-27,-0.018,-0.009,0.008,0.000,,,
2025-05-28,0.007,-0.015,0.004,-0.006,,,
2025-05-29,-0.029,0.011,-0.007,0.003,,,
2025-05-30,-0.035,0.002,-0.011,-0.013,,,
2025-06-02,-0.014,0.011,0.006,0.014,,,
2025-06-03,-0.039,0.004,-0.006,0.011,,,
2025-06-04,0.011,0.006,0.003,0.009,,,
2025-06-05,-0.005,-0.004,0.002,0.014,,,
2025-06-06,-0.009,0.009,0.003,-0.012,,,
2025-06-09,-0.048,-0.003,0.024,0.008,,,
2025-06-10,0.000,-0.009,0.031,0.006,,,
2025-06-11,-0.012,0.000,0.010,0.013,,,
2025-06-12,0.008,-0.001,-0.008,-0.007,,,
2025-06-13,0.009,-0.013,-0.015,0.012,,,
2025-06-16,0.008,-0.002,-0.003,-0.005,,,
2025-06-17,0.013,0.012,0.009,0.015,,,
2025-06-18,-0.014,0.000,-0.001,0.002,,,
2025-06-19,-0.039,0.005,-0.008,0.017,,,
2025-06-20,0.007,-0.011,-0.023,0.005,,,
2025-06-23,0.051,0.008,-0.010,0.027,,,
2025-06-24,0.029,0.000,0.008,-0.013,,,
2025-06-25,-0.038,0.009,-0.010,-0.004,,,
2025-06-26,-0.009,0.006,-0.017,0.012,,,
2025-06-27,0.001,0.012,0.004,0.014,,,
2025-06-30,-0.019,0.006,0.004,0.003,,,
2025-07-01,-0.020,0.009,0.000,-0.005,,,
2025-07-02,-0.044,0.001,-0.001,0.002,,,
2025-07-03,0.023,0.000,-0.010,0.010,,,
2025-07-04,-0.025,0.018,-0.005,-0.004,,,
2025-07-07,-0.021,0.017,-0.010,-0.010,,,
2025-07-08,0.037,0.002,0.031,0.010,,,
2025-07-09,0.001,0.010,-0.006,0.002,,,
2025-07-10,-0.001,0.003,-0.023,-0.007,,,
2025-07-11,-0.010,-0.009,0.002,0.018,,,
2025-07-14,0.013,0.001,-0.005,0.027,,,
2025-07-15,-0.001,-0.011,0.014,0.010,,,
2025-07-16,0.014,0.012,0.005,-0.002,,,
2025-07-17,-0.013,0.008,-0.005,0.024,,,
2025-07-18,-0.002,-0.001,0.025,-0.010,,,
2025-07-21,0.004,0.000,-0.013,0.011,,,
2025-07-22,0.030,-0.011,0.005,-0.011,,,
2025-07-23,0.005,0.016,-0.022,-0.027,,,
2025-07-24,0.002,-0.005,0.003,-0.004,,,
2025-07-25,0.024,0.011,0.007,0.002,,,
2025-07-28,0.009,0.004,0.022,0.007,,,
2025-07-29,0.006,-0.005,0.004,-0.003,,,
2025-07-30,0.022,-0.006,-0.007,0.008,,,
2025-07-31,0.009,0.005,0.016,-0.010,,,
2025-08-01,0.003,0.000,0.020,-0.021,,,
2025-08-04,0.005,0.007,0.020,-0.003,,,
2025-08-05,-0.004,-0.006,0.005,0.007,,,
2025-08-06,0.017,-0.010,-0.014,0.007,,,
2025-08-07,0.007,0.002,-0.002,-0.012,,,
2025-08-08,-0.029,-0.009,-0.013,0.020,,,
2025-08-11,0.026,0.011,-0.007,-0.009,,,
2025-08-12,-0.013,-0.013,-0.033,-0.001,,,
2025-08-13,-0.014,-0.004,-0.025,0.016,,,
2025-08-14,-0.020,0.001,0.008,-0.001,,,
2025-08-15,-0.012,0.012,0.034,-0.013,,,
2025-08-18,-0.009,-0.009,-0.028,-0.012,,,
2025-08-19,0.028,0.012,-0.002,0.008,,,
2025-08-20,0.009,-0.014,-0.012,-0.004,,,
2025-08-21,-0.012,-0.001,-0.010,0.010,,,
2025-08-22,0.042,0.021,0.007,0.010,,,
2025-08-25,-0.033,0.014,-0.005,0.015,,,
2025-08-26,0.015,-0.008,-0.006,0.012,,,
2025-08-27,0.000,0.000,0.007,-0.005,,,
2025-08-28,0.022,0.021,0.047,-0.001,,,
2025-08-29,-0.023,-0.004,0.014,-0.001,,,
2025-09-01,0.017,-0.010,-0.013,-0.005,,,
2025-09-02,0.035,0.004,-0.026,0.014,,,
2025-09-03,0.009,-0.011,-0.007,-0.006,,,
2025-09-04,0.028,0.015,-0.014,-0.008,,,
2025-09-05,0.014,0.013,0.018,-0.012,,,
2025-09-08,0.017,0.003,-0.004,0.014,,,
2025-09-09,-0.004,0.003,0.009,-0.008,,,
2025-09-10,0.029,-0.023,0.004,0.009,,,
2025-09-11,0.031,0.001,0.010,-0.002,,,
2025-09-12,0.025,-0.004,0.005,-0.013,,,
2025-09-15,0.027,-0.002,-0.011,0.015,,,
2025-09-16,-0.005,0.013,0.005,-0.031,,,
2025-09-17,-0.027,-0.010,0.000,0.006,,,
2025-09-18,0.020,0.004,-0.005,0.002,,,
2025-09-19,0.044,-0.030,0.020,-0.033,,,
2025-09-22,-0.022,-0.013,0.022,-0.004,,,
2025-09-23,-0.004,0.000,0.023,-0.002,,,
2025-09-24,0.005,0.022,-0.031,-0.010,,,
2025-09-25,0.018,0.011,-0.017,-0.021,,,
2025-09-26,-0.027,-0.001,0.004,-0.005,,,
2025-09-29,0.025,0.005,-0.005,-0.005,,,
2025-09-30,0.015,0.001,0.022,-0.019,,,
2025-10-01,-0.022,-0.008,-0.014,0.014,,,
2025-10-02,0.005,-0.001,0.005,-0.014,,,
2025-10-03,0.001,-0.013,0.006,0.014,,,
2025-10-06,0.014,0.001,0.000,0.003,,,
2025-10-07,-0.008,0.007,-0.003,0.010,,,
2025-10-08,-0.019,0.004,0.030,0.018,,,
2025-10-09,-0.008,-0.007,0.008,0.000,,,
2025-10-10,0.005,0.003,-0.018,-0.028,,,
2025-10-13,0.022,0.006,0.007,-0.007,,,
2025-10-14,-0.010,-0.009,0.010,-0.010,,,
2025-10-15,-0.020,-0.008,-0.005,0.015,,,
2025-10-16,0.014,-0.014,-0.011,0.010,,,
2025-10-17,0.033,0.021,0.009,-0.009,,,
2025-10-20,-0.018,0.000,0.022,-0.009,,,
2025-10-21,-0.028,0.003,-0.001,0.004,,,
2025-10-22,-0.001,-0.001,-0.012,0.002,,,
2025-10-23,0.019,-0.012,0.033,0.013,,,
2025-10-24,0.010,-0.007,-0.005,0.010,,,
2025-10-27,-0.011,-0.012,0.004,-0.007,,,
2025-10-28,0.014,-0.007,-0.016,-0.019,,,
2025-10-29,0.015,-0.020,-0.011,0.006,,,
2025-10-30,0.013,-0.005,0.004,0.001,,,
2025-10-31,-0.034,0.017,-0.033,-0.003,,,
2025-11-03,-0.009,-0.006,0.006,0.019,,,
2025-11-04,0.008,0.005,0.001,-0.008,,,
2025-11-05,-0.005,0.011,-0.018,-0.022,,,
2025-11-06,0.013,-0.012,-0.006,0.019,,,
2025-11-07,-0.006,-0.015,0.009,-0.012,,,
2025-11-10,-0.002,0.013,-0.009,0.005,,,
2025-11-11,-0.011,-0.015,-0.003,-0.002,,,
2025-11-12,-0.015,-0.012,0.003,0.013,,,
2025-11-13,0.015,-0.001,-0.007,-0.022,,,
2025-11-14,0.021,0.008,-0.003,0.016,,,
2025-11-17,-0.025,0.005,0.016,0.019,,,
2025-11-18,0.003,0.003,-0.016,0.000,,,
2025-11-19,0.012,0.002,0.005,0.005,,,
2025-11-20,0.001,-0.008,-0.010,0.022,,,
2025-11-21,0.015,0.017,-0.007,0.000,,,
2025-11-24,-0.006,0.007,-0.005,0.007,,,
2025-11-25,-0.004,0.007,0.022,0.006,,,
2025-11-26,0.023,-0.005,0.003,0.002,,,
2025-11-27,-0.018,-0.019,0.007,-0.005,,,
2025-11-28,-0.021,-0.007,0.027,0.004,,,
2025-12-01,-0.016,0.004,0.021,0.004,,,
2025-12-02,-0.028,-0.012,-0.003,0.000,,,
2025-12-03,-0.002,-0.018,-0.004,-0.015,,,
2025-12-04,0.008,-0.016,-0.003,-0.012,,,
2025-12-05,-0.030,-0.023,0.005,0.003,,,
2025-12-08,-0.045,-0.015,-0.023,0.005,,,
2025-12-09,0.036,0.005,-0.009,-0.015,,,
2025-12-10,0.013,-0.011,-0.020,0.010,,,
2025-12-11,0.004,0.008,0.007,-0.011,,,
2025-12-12,-0.010,-0.024,-0.011,-0.014,,,
2025-12-15,0.002,-0.009,-0.008,0.002,,,
2025-12-16,-0.010,0.002,-0.009,-0.008,,,
2025-12-17,-0.007,-0.004,0.010,0.014,,,
2025-12-18,0.015,0.013,-0.014,0.020,,,
2025-12-19,-0.014,-0.024,0.006,0.008,,,
2025-12-22,0.024,0.010,0.031,0.005,,,
2025-12-23,0.003,-0.001,-0.023,-0.014,,,
2025-12-24,0.002,0.006,-0.010,-0.011,,,
2025-12-25,-0.010,0.003,-0.007,-0.002,,,
2025-12-26,0.001,0.006,0.018,0.018,,,
2025-12-29,-0.028,0.005,-0.005,0.016,,,
2025-12-30,0.033,0.007,0.021,0.012,,,
2025-12-31,-0.007,0.015,0.010,-0.012,,,
2026-01-01,-0.019,-0.018,-0.013,0.001,,,
2026-01-02,0.008,-0.017,0.004,-0.002,,,
2026-01-05,-0.005,0.007,-0.001,0.019,,,
2026-01-06,-0.002,-0.016,0.001,0.007,,,
2026-01-07,0.018,0.001,0.006,0.013,,,
2026-01-08,-0.028,-0.003,-0.030,0.004,,,
2026-01-09,0.024,0.006,0.012,-0.006,,,
2026-01-12,0.035,-0.011,-0.004,0.000,,,
2026-01-13,0.036,-0.010,0.008,0.008,,,
2026-01-14,-0.019,-0.014,-0.009,-0.003,,,
2026-01-15,-0.003,-0.006,-0.003,0.002,,,
2026-01-16,-0.003,-0.002,-0.010,0.019,,,
2026-01-19,-0.006,0.000,-0.015,-0.008,,,
2026-01-20,-0.003,-0.007,-0.017,-0.005,,,
2026-01-21,0.017,-0.012,-0.011,0.019,,,
2026-01-22,-0.028,0.005,0.027,-0.002,,,
2026-01-23,-0.018,-0.005,0.013,0.000,,,
2026-01-26,0.014,0.008,-0.003,0.004,,,
2026-01-27,0.025,0.014,-0.013,0.022,,,
2026-01-28,0.024,-0.006,0.018,-0.002,,,
2026-01-29,0.026,0.002,-0.023,0.004,,,
2026-01-30,0.001,0.016,0.008,0.021,,,
2026-02-02,-0.011,-0.007,0.014,-0.008,,,
2026-02-03,0.034,-0.007,-0.014,0.015,,,
2026-02-04,0.010,0.016,0.009,0.023,,,
2026-02-05,0.005,0.019,-0.011,-0.003,,,
2026-02-06,0.014,0.013,-0.015,0.003,,,
2026-02-09,0.019,0.002,-0.006,0.012,,,
2026-02-10,0.001,-0.005,0.011,-0.010,,,
2026-02-11,0.000,0.015,0.005,0.012,,,
2026-02-12,-0.032,-0.007,-0.016,0.024,,,
2026-02-13,0.015,-0.007,0.010,-0.004,,,
2026-02-16,-0.004,-0.009,-0.002,-0.012,,,
2026-02-17,0.010,0.003,0.001,-0.020,,,
2026-02-18,0.020,0.003,0.004,-0.014,,,
2026-02-19,-0.025,0.014,0.006,-0.026,,,
2026-02-20,0.003,-0.003,0.006,-0.012,,,
2026-02-23,-0.022,0.006,0.000,-0.002,,,
2026-02-24,-0.020,0.003,0.018,0.001,,,
2026-02-25,0.010,-0.004,-0.009,0.018,,,
2026-02-26,-0.008,0.002,-0.030,-0.005,,,
2026-02-27,-0.016,-0.019,0.014,-0.013,,,
2026-03-02,0.028,-0.003,0.000,0.012,,,
2026-03-03,-0.012,0.008,0.018,-0.010,,,
2026-03-04,0.016,-0.006,0.002,-0.013,,,
2026-03-05,-0.014,0.006,-0.010,0.009,,,
2026-03-06,-0.015,0.005,0.010,-0.001,,,
2026-03-09,-0.013,0.008,-0.014,-0.002,,,
2026-03-10,0.006,-0.013,0.002,-0.009,,,
2026-03-11,0.014,0.005,-0.006,-0.014,,,
2026-03-12,0.047,0.002,0.002,-0.005,,,
2026-03-13,0.024,-0.011,0.004,0.002,,,
2026-03-16,-0.008,-0.002,-0.015,0.009,,,
2026-03-17,0.013,-0.018,-0.011,-0.001,,,
2026-03-18,-0.011,0.007,0.018,-0.025,,,
2026-03-19,0.048,0.001,-0.001,0.014,,,
2026-03-20,-0.011,-0.015,0.018,0.001,,,
2026-03-23,0.026,-0.004,0.005,-0.009,,,
2026-03-24,0.003,-0.014,0.003,-0.001,,,
2026-03-25,0.044,0.010,0.005,-0.012,,,
2026-03-26,0.013,0.006,-0.007,0.001,,,
2026-03-27,-0.017,0.006,0.002,-0.023,,,
2026-03-30,0.012,-0.019,-0.006,0.006,,,
2026-03-31,-0.009,-0.004,0.038,0.000,,,
2026-04-01,0.020,0.003,-0.003,-0.019,,,
2026-04-02,-0.017,-0.006,-0.001,-0.008,,,
2026-04-03,-0.049,0.006,0.017,-0.007,,,
2026-04-06,0.002,0.018,0.000,-0.012,,,
2026-04-07,0.033,0.003,0.002,-0.008,,,
2026-04-08,0.005,-0.005,-0.001,0.010,,,
2026-04-09,-0.036,-0.007,-0.032,0.024,,,
2026-04-10,-0.022,-0.002,-0.004,-0.009,,,
2026-04-13,0.014,-0.006,0.005,0.002,,,
2026-04-14,-0.007,0.008,0.012,0.002,,,
2026-04-15,0.001,-0.009,0.019,0.016,,,
2026-04-16,-0.020,-0.015,-0.005,0.006,,,
2026-04-17,-0.013,-0.002,-0.034,-0.015,,,
2026-04-20,0.009,-0.007,0.013,-0.003,,,
2026-04-21,0.002,-0.007,-0.021,0.011,,,
2026-04-22,0.006,-0.013,0.002,-0.013,,,
2026-04-23,0.019,0.004,-0.008,-0.001,,,
2026-04-24,-0.007,0.005,0.000,-0.014,,,
2026-04-27,0.005,0.004,0.032,0.008,,,
2026-04-28,-0.005,0.002,0.013,0.003,,,
2026-04-29,0.011,0.014,0.018,-0.001,,,
2026-04-30,0.020,0.003,-0.021,-0.032,,,
2026-05-01,0.022,0.004,0.000,0.014,,,
2026-05-04,0.021,0.006,-0.010,0.007,,,
2026-05-05,-0.023,0.012,-0.004,-0.003,,,
2026-05-06,-0.041,-0.012,0.011,0.003,,,
2026-05-07,0.009,-0.010,-0.002,-0.014,,,
2026-05-08,0.052,0.017,-0.014,0.001,,,
2026-05-11,0.005,0.003,-0.027,-0.005,,,
2026-05-12,-0.005,0.002,-0.021,0.016,,,
2026-05-13,0.009,-0.016,0.008,-0.006,,,
2026-05-14,0.022,-0.007,-0.014,0.004,,,
2026-05-15,0.003,0.006,-0.012,0.008,,,
2026-05-18,-0.046,0.009,0.008,0.005,,,
2026-05-19,-0.007,0.008,0.004,0.014,,,
2026-05-20,-0.029,-0.022,-0.006,0.016,,,
2026-05-21,-0.006,-0.001,0.013,-0.010,,,
2026-05-22,0.018,0.013,-0.004,-0.010,,,
2026-05-25,0.001,-0.004,0.007,0.020,,,
2026-05-26,0.001,-0.005,-0.006,-0.012,,,
2026-05-27,-0.018,-0.025,-0.005,0.014,,,
2026-05-28,0.010,0.008,0.010,0.025,,,
2026-05-29,-0.011,-0.004,-0.028,0.000,,,
2026-06-01,0.030,0.002,0.028,-0.008,,,
2026-06-02,-0.031,0.015,0.001,0.020,,,
2026-06-03,0.014,-0.016,0.045,-0.004,,,
2026-06-04,-0.037,0.001,-0.001,0.030,,,
2026-06-05,-0.023,0.004,0.028,-0.003,,,
2026-06-08,0.037,0.011,-0.005,0.002,,,
2026-06-09,-0.005,0.016,0.018,0.003,,,
2026-06-10,-0.002,-0.014,0.020,0.012,,,
2026-06-11,0.032,-0.005,-0.005,0.005,,,
2026-06-12,-0.022,-0.012,0.006,0.019,,,
2026-06-15,-0.032,0.006,-0.027,-0.012,,,
2026-06-16,0.022,0.001,0.011,-0.012,,,
2026-06-17,-0.006,0.015,-0.006,0.001,,,
2026-06-18,0.012,0.002,-0.003,-0.001,,,
2026-06-19,0.020,-0.004,0.003,0.014,,,
2026-06-22,0.010,0.015,0.019,0.020,,,
2026-06-23,-0.017,-0.003,0.012,-0.019,,,
2026-06-24,-0.028,-0.013,0.007,-0.011,,,
2026-06-25,-0.001,-0.008,0.009,0.000,,,
2026-06-26,0.007,0.003,-0.002,0.007,,,
2026-06-29,-0.032,-0.013,-0.009,0.013,,,
2026-06-30,-0.023,-0.012,0.012,-0.010,,,
2026-07-01,0.032,-0.014,0.029,0.009,,,
2026-07-02,-0.018,-0.022,-0.007,-0.004,,,
2026-07-03,-0.008,0.004,0.022,0.006,,,
2026-07-06,-0.002,0.006,-0.016,0.007,,,
2026-07-07,-0.005,0.007,-0.013,-0.023,,,
2026-07-08,-0.007,0.019,0.001,-0.012,,,
2026-07-09,0.010,-0.009,-0.004,-0.006,,,
2026-07-10,-0.017,-0.001,0.002,-0.014,,,
2026-07-13,0.013,0.004,0.001,0.008,,,
2026-07-14,0.040,0.000,0.004,-0.009,,,
2026-07-15,-0.007,-0.012,-0.033,0.008,,,
2026-07-16,0.004,0.007,0.001,0.006,,,
2026-07-17,-0.023,0.011,-0.009,-0.011,,,
2026-07-20,0.016,-0.003,0.010,0.014,,,
2026-07-21,0.029,-0.001,-0.016,0.011,,,
2026-07-22,-0.002,-0.028,0.008,0.018,,,
2026-07-23,-0.007,0.013,-0.005,-0.005,,,
2026-07-24,0.009,-0.001,-0.023,0.006,,,
2026-07-27,0.006,0.005,0.000,-0.023,,,
2026-07-28,-0.021,0.014,0.002,-0.016,,,
2026-07-29,0.004,-0.025,-0.005,-0.007,,,
2026-07-30,0.003,0.011,-0.005,-0.031,,,
2026-07-31,0.010,0.012,-0.014,0.012,,,
2026-08-03,-0.045,-0.009,0.004,-0.017,,,
2026-08-04,0.019,0.009,0.008,-0.006,,,
2026-08-05,0.015,-0.006,0.010,0.000,,,
2026-08-06,0.024,0.000,0.005,-0.021,,,
2026-08-07,0.024,0.001,0.001,-0.001,,,
2026-08-10,0.012,-0.005,0.004,0.000,,,
2026-08-11,-0.001,0.004,0.012,-0.007,,,
2026-08-12,0.009,-0.002,0.005,0.005,,,
2026-08-13,-0.020,0.013,-0.019,-0.005,,,
2026-08-14,-0.001,0.011,0.001,-0.021,-0.001,0.001,-0.003
2026-08-17,-0.020,0.005,0.029,0.007,-0.019,0.020,-0.008
2026-08-18,0.026,-0.013,0.000,-0.004,0.026,-0.028,-0.001
2026-08-19,0.003,0.007,0.026,-0.004,0.003,-0.003,-0.009
2026-08-20,0.038,0.015,0.010,0.001,0.040,-0.037,-0.010
2026-08-21,-0.008,-0.013,0.003,-0.013,-0.009,0.011,0.002
2026-08-24,0.027,0.009,0.000,0.006,0.027,-0.025,-0.024
2026-08-25,-0.026,0.015,0.034,0.026,-0.026,0.026,0.040
2026-08-26,0.019,0.002,-0.045,0.006,0.020,-0.019,0.002
2026-08-27,0.001,0.004,-0.022,0.015,0.000,-0.001,-0.001
2026-08-28,-0.003,0.003,-0.003,0.007,-0.003,0.003,0.007
2026-08-31,0.006,-0.004,0.031,0.015,0.007,-0.005,0.016
2026-09-01,-0.001,0.009,-0.019,-0.002,-0.003,0.000,0.001
2026-09-02,0.008,-0.019,-0.017,-0.022,0.007,-0.008,-0.011
2026-09-03,-0.013,0.009,0.006,-0.017,-0.012,0.013,0.016
2026-09-04,-0.014,-0.008,-0.001,-0.001,-0.014,0.014,0.008
2026-09-07,-0.015,0.001,-0.013,0.016,-0.015,0.015,-0.008
2026-09-08,0.012,-0.012,0.018,-0.001,0.011,-0.012,0.022
2026-09-09,0.020,0.017,0.002,0.026,0.019,-0.020,0.012
2026-09-10,-0.004,0.004,-0.013,0.009,-0.005,0.003,0.030
2026-09-11,0.018,-0.001,-0.001,-0.002,0.019,-0.018,-0.012
2026-09-14,0.032,-0.002,0.007,0.000,0.031,-0.032,-0.008
2026-09-15,0.021,0.001,0.012,-0.007,0.021,-0.020,0.014
2026-09-16,-0.002,0.004,-0.014,-0.009,-0.001,0.002,-0.043
2026-09-17,-0.003,0.017,-0.003,-0.002,-0.003,0.002,0.030
2026-09-18,-0.022,0.004,0.011,-0.025,-0.023,0.021,0.027
2026-09-21,0.019,-0.003,0.006,-0.013,0.020,-0.018,0.028
2026-09-22,0.018,0.005,-0.007,-0.002,0.017,-0.017,0.023
2026-09-23,-0.015,0.000,0.021,-0.010,-0.015,0.015,-0.011
2026-09-24,0.045,0.002,0.007,0.002,0.044,-0.045,0.019
2026-09-25,0.004,0.007,0.003,0.007,0.004,-0.005,-0.011
2026-09-28,-0.022,-0.008,0.021,0.006,-0.022,0.024,0.014
2026-09-29,-0.034,-0.001,-0.008,-0.003,-0.034,0.034,-0.017
2026-09-30,-0.012,-0.012,-0.006,0.019,-0.013,0.011,0.003
2026-10-01,0.001,0.010,0.025,0.008,0.001,0.001,-0.046
2026-10-02,0.017,0.006,0.017,-0.027,0.017,-0.016,-0.031
2026-10-05,0.010,-0.001,-0.016,-0.010,0.008,-0.011,0.035
2026-10-06,-0.026,0.005,-0.006,0.004,-0.026,0.026,0.004
2026-10-07,-0.025,0.006,0.005,0.001,-0.023,0.023,0.012
2026-10-08,0.065,0.002,0.001,-0.008,0.064,-0.065,0.015
2026-10-09,-0.019,-0.010,-0.019,-0.018,-0.020,0.019,-0.024
2026-10-12,0.012,0.014,0.010,0.004,0.013,-0.013,-0.027
2026-10-13,0.014,-0.006,0.000,-0.009,0.015,-0.014,-0.033
2026-10-14,0.011,0.002,-0.024,0.016,0.010,-0.011,0.016
2026-10-15,-0.014,0.000,0.001,0.032,-0.014,0.014,-0.024
2026-10-16,-0.012,0.009,-0.026,0.007,-0.012,0.013,0.024
2026-10-19,0.023,-0.004,0.009,-0.003,0.024,-0.025,0.002
2026-10-20,-0.003,-0.002,-0.004,-0.004,-0.003,0.005,0.013
2026-10-21,0.036,-0.004,0.020,0.006,0.036,-0.037,-0.014
2026-10-22,-0.002,0.008,0.026,-0.005,-0.002,0.004,-0.005
2026-10-23,0.014,-0.023,0.000,-0.006,0.014,-0.014,-0.042
2026-10-26,0.002,-0.008,0.013,0.003,0.001,-0.002,0.028
2026-10-27,-0.041,0.006,0.000,0.003,-0.041,0.040,-0.015
2026-10-28,0.005,-0.006,0.013,0.002,0.005,-0.005,0.023
2026-10-29,0.010,0.003,-0.027,0.000,0.009,-0.009,-0.008
2026-10-30,-0.021,0.004,-0.019,-0.012,-0.021,0.020,0.016
2026-11-02,-0.028,-0.016,-0.013,0.001,-0.026,0.028,-0.031
2026-11-03,-0.042,-0.010,-0.028,-0.001,-0.043,0.040,0.013
2026-11-04,-0.008,0.015,-0.020,0.003,-0.008,0.008,-0.012
2026-11-05,-0.025,-0.004,-0.003,-0.021,-0.027,0.024,0.002
2026-11-06,-0.005,0.040,0.007,0.001,-0.006,0.006,0.016
2026-11-09,0.015,-0.004,-0.033,0.006,0.015,-0.016,-0.014
2026-11-10,0.004,-0.003,0.011,-0.011,0.003,-0.004,0.030
2026-11-11,0.020,0.013,0.001,0.013,0.019,-0.020,0.018
2026-11-12,-0.006,0.004,-0.024,0.013,-0.005,0.006,0.023
2026-11-13,0.010,0.009,-0.011,0.003,0.010,-0.009,-0.020
2026-11-16,-0.009,0.008,0.019,-0.010,-0.008,0.010,0.013
2026-11-17,0.040,-0.014,0.011,0.018,0.039,-0.041,0.016
2026-11-18,-0.002,-0.020,-0.003,0.005,-0.003,0.000,0.013
2026-11-19,0.023,-0.010,-0.028,-0.014,0.022,-0.023,0.038
2026-11-20,0.021,-0.011,0.002,-0.012,0.020,-0.020,0.031
2026-11-23,0.007,0.007,-0.013,0.018,0.009,-0.005,-0.021
2026-11-24,0.009,0.016,-0.001,-0.025,0.009,-0.008,-0.022
2026-11-25,0.001,0.003,0.002,0.015,0.001,0.001,-0.011
2026-11-26,0.017,0.003,0.013,0.001,0.016,-0.018,0.029
2026-11-27,0.011,0.014,-0.017,-0.019,0.012,-0.012,0.001
2026-11-30,-0.016,-0.006,-0.001,0.010,-0.016,0.017,-0.003
2026-12-01,0.028,0.015,-0.011,0.000,0.029,-0.029,-0.004
2026-12-02,0.009,-0.006,0.009,-0.017,0.009,-0.008,0.036
2026-12-03,0.005,-0.004,0.015,0.006,0.006,-0.004,0.038
2026-12-04,-0.010,-0.008,0.019,-0.015,-0.011,0.009,-0.017
2026-12-07,0.007,-0.003,-0.021,-0.008,0.008,-0.006,-0.023
2026-12-08,0.016,0.000,0.009,-0.008,0.015,-0.016,-0.021
2026-12-09,0.008,0.004,0.027,0.004,0.006,-0.006,-0.023
2026-12-10,-0.006,-0.007,0.014,0.019,-0.007,0.005,0.006
2026-12-11,-0.007,-0.005,-0.003,0.006,-0.007,0.006,0.002
2026-12-14,-0.011,0.009,-0.010,-0.012,-0.009,0.011,0.043
2026-12-15,-0.031,0.005,0.015,-0.003,-0.031,0.031,0.000
2026-12-16,-0.008,0.010,-0.024,-0.004,-0.007,0.008,-0.020
2026-12-17,0.034,-0.005,0.012,-0.015,0.036,-0.034,-0.024
2026-12-18,-0.002,-0.001,-0.006,0.016,-0.001,0.001,-0.008
2026-12-21,-0.028,-0.009,0.022,-0.010,-0.027,0.028,0.027
2026-12-22,-0.018,-0.002,-0.010,0.009,-0.017,0.019,0.014
2026-12-23,-0.003,-0.001,0.022,0.007,-0.003,0.002,-0.011
2026-12-24,-0.004,0.010,-0.001,0.006,-0.003,0.005,0.037
2026-12-25,0.036,-0.010,0.015,0.000,0.037,-0.035,-0.010
2026-12-28,-0.005,-0.003,0.028,0.007,-0.005,0.005,-0.016
2026-12-29,-0.041,0.002,0.004,-0.004,-0.041,0.042,-0.012
2026-12-30,0.008,0.001,0.006,-0.010,0.007,-0.007,-0.025
2026-12-31,0.003,-0.011,0.015,-0.009,0.003,-0.004,-0.013
