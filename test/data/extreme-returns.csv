d,H0,H1,H2,H3,H4,H5,H6,H7,H8
2020-01-01,1.5927276249195346e-09,,0,0.15495753638988471,,-0.11559138960585764,,0.019244783508595317,1.5927276249195346e-09
2020-01-31,8.801387922670193e-10,8.801387922670193e-10,0,-0.12065142066274309,,0.0020059957163436506,,0.010217721599293631,8.801387922670193e-10
2020-03-01,-8.252829080347228e-10,-8.252829080347228e-10,0,0.03337742235548016,,0.16188000002843944,,0.0032845200504548807,-8.252829080347228e-10
2020-03-31,1.044625305173761e-09,1.044625305173761e-09,1000000.0,-0.20120271632821105,,0.08331360214504918,,-0.004209304210329357,1.044625305173761e-09
2020-04-30,1.379900762348329e-09,1.379900762348329e-09,-1,0.12890534730798772,,-0.048844710001996305,1000000.0,0.027122035787912946,1.379900762348329e-09
2020-05-30,-8.316109192221168e-10,-8.316109192221168e-10,1000000.0,-0.15520392128413785,,-0.08498889443647423,-1,-0.02798165191289314,-8.316109192221168e-10
2020-06-29,-5.875211505873256e-09,-5.875211505873256e-09,1000000.0,0.11927598282885365,0.001,-0.05226891641124633,1000000.0,-0.05368857948845087,-5.875211505873256e-09
2020-07-29,4.56488971155859e-10,4.56488971155859e-10,-1,0.1529847848543151,0.001,0.1550726569202603,1000000.0,0.003236696403008657,4.56488971155859e-10
2020-08-28,2.7526181816949793e-10,2.7526181816949793e-10,1000000.0,-0.10015953536885987,0.001,-0.011595904895968845,-1,0.0036005571910719975,2.7526181816949793e-10
2020-09-27,-1.4015977781653023e-09,-1.4015977781653023e-09,0,-0.1582173526948722,0.001,0.059738793780552926,-1,0.012105121841596176,-1.4015977781653023e-09
2020-10-27,-5.143808699087463e-09,-5.143808699087463e-09,0,-0.011945159581858588,0.001,-0.04005402330653587,1000000.0,-0.04376444188791291,-5.143808699087463e-09
2020-11-26,-7.991278675238e-10,-7.991278675238e-10,0,0.04504106166512054,0.001,-0.018341654601332937,-1,-0.00558797388064796,-7.991278675238e-10
