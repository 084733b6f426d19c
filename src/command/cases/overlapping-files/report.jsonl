{"time":"2027-01-04T22:05:00.000Z","host":"core","account":"admin","command":"sync","record":"newer.log:2","verdict":"several_candidates","person":null,"candidate_people":["Alice","Bob"],"candidate_scheduled_jobs":[],"gap":null,"windows":[{"job":"CHG-1","person":"Alice","start":"2027-01-04T22:00:00.000Z","end":"2027-01-04T23:00:00.000Z"}],"maintenance_sessions":[1,2],"chain":[{"link":"core session t: terminal","supports":null,"start":"2027-01-04T22:02:00.000Z","end":null,"is_end_logged":false,"records":["older.log:3"],"gap":null},{"link":"core session a attached to terminal t","supports":0,"start":"2027-01-04T22:02:00.000Z","end":null,"is_end_logged":false,"records":["older.log:4"],"gap":null},{"link":"core session a: sign-in as alice at the console","supports":1,"start":"2027-01-04T22:01:00.000Z","end":null,"is_end_logged":false,"records":["older.log:1"],"gap":null},{"link":"core session b attached to terminal t","supports":0,"start":"2027-01-04T22:04:00.000Z","end":"2027-01-04T22:06:00.000Z","is_end_logged":true,"records":["older.log:5","newer.log:4"],"gap":null},{"link":"core session b: sign-in as bob at the console","supports":3,"start":"2027-01-04T22:01:00.000Z","end":null,"is_end_logged":false,"records":["older.log:2"],"gap":null}]}
{"time":"2027-01-04T22:05:00.000Z","host":"core","account":"admin","command":"sync","record":"newer.log:3","verdict":"several_candidates","person":null,"candidate_people":["Alice","Bob"],"candidate_scheduled_jobs":[],"gap":null,"windows":[{"job":"CHG-1","person":"Alice","start":"2027-01-04T22:00:00.000Z","end":"2027-01-04T23:00:00.000Z"}],"maintenance_sessions":[1,2],"chain":[{"link":"core session t: terminal","supports":null,"start":"2027-01-04T22:02:00.000Z","end":null,"is_end_logged":false,"records":["older.log:3"],"gap":null},{"link":"core session a attached to terminal t","supports":0,"start":"2027-01-04T22:02:00.000Z","end":null,"is_end_logged":false,"records":["older.log:4"],"gap":null},{"link":"core session a: sign-in as alice at the console","supports":1,"start":"2027-01-04T22:01:00.000Z","end":null,"is_end_logged":false,"records":["older.log:1"],"gap":null},{"link":"core session b attached to terminal t","supports":0,"start":"2027-01-04T22:04:00.000Z","end":"2027-01-04T22:06:00.000Z","is_end_logged":true,"records":["older.log:5","newer.log:4"],"gap":null},{"link":"core session b: sign-in as bob at the console","supports":3,"start":"2027-01-04T22:01:00.000Z","end":null,"is_end_logged":false,"records":["older.log:2"],"gap":null}]}
{"time":"2027-01-04T22:07:00.000Z","host":"core","account":"admin","command":"reboot","record":"newer.log:5","verdict":"approved","person":"Alice","candidate_people":["Alice"],"candidate_scheduled_jobs":[],"gap":null,"windows":[{"job":"CHG-1","person":"Alice","start":"2027-01-04T22:00:00.000Z","end":"2027-01-04T23:00:00.000Z"}],"maintenance_sessions":[1],"chain":[{"link":"core session t: terminal","supports":null,"start":"2027-01-04T22:02:00.000Z","end":null,"is_end_logged":false,"records":["older.log:3"],"gap":null},{"link":"core session a attached to terminal t","supports":0,"start":"2027-01-04T22:02:00.000Z","end":null,"is_end_logged":false,"records":["older.log:4"],"gap":null},{"link":"core session a: sign-in as alice at the console","supports":1,"start":"2027-01-04T22:01:00.000Z","end":null,"is_end_logged":false,"records":["older.log:1"],"gap":null}]}
