{"time":"2027-01-04T22:03:00.000Z","host":"core","account":"admin","command":"df","record":"core.log:5","verdict":"unknown_author","person":null,"candidate_people":["Alice","Bob"],"candidate_scheduled_jobs":[],"gap":"start_not_logged","windows":[{"job":"CHG-1","person":"Alice","start":"2027-01-04T22:00:00.000Z","end":"2027-01-04T23:00:00.000Z"}],"maintenance_sessions":[1,2],"chain":[{"link":"core session t: terminal","supports":null,"start":"2027-01-04T22:02:00.000Z","end":null,"is_end_logged":false,"records":["core.log:3"],"gap":null},{"link":"core session a attached to terminal t","supports":0,"start":"2027-01-04T22:02:00.000Z","end":null,"is_end_logged":false,"records":["core.log:4"],"gap":null},{"link":"core session a: sign-in as alice at the console","supports":1,"start":"2027-01-04T22:01:00.000Z","end":null,"is_end_logged":false,"records":["core.log:1"],"gap":null},{"link":"core session b attached to terminal t","supports":0,"start":null,"end":"2027-01-04T22:04:00.000Z","is_end_logged":true,"records":["core.log:6"],"gap":"start_not_logged"},{"link":"core session b: sign-in as bob at the console","supports":3,"start":"2027-01-04T22:01:00.000Z","end":"2027-01-04T22:11:00.000Z","is_end_logged":true,"records":["core.log:2","core.log:12"],"gap":null}]}
{"time":"2027-01-04T22:05:00.000Z","host":"core","account":"admin","command":"sync","record":"core.log:7","verdict":"approved","person":"Alice","candidate_people":["Alice"],"candidate_scheduled_jobs":[],"gap":null,"windows":[{"job":"CHG-1","person":"Alice","start":"2027-01-04T22:00:00.000Z","end":"2027-01-04T23:00:00.000Z"}],"maintenance_sessions":[1],"chain":[{"link":"core session t: terminal","supports":null,"start":"2027-01-04T22:02:00.000Z","end":null,"is_end_logged":false,"records":["core.log:3"],"gap":null},{"link":"core session a attached to terminal t","supports":0,"start":"2027-01-04T22:02:00.000Z","end":null,"is_end_logged":false,"records":["core.log:4"],"gap":null},{"link":"core session a: sign-in as alice at the console","supports":1,"start":"2027-01-04T22:01:00.000Z","end":null,"is_end_logged":false,"records":["core.log:1"],"gap":null}]}
{"time":"2027-01-04T22:10:00.000Z","host":"core","account":"admin","command":"id","record":"core.log:11","verdict":"several_candidates","person":null,"candidate_people":["Alice","Bob"],"candidate_scheduled_jobs":[],"gap":null,"windows":[{"job":"CHG-1","person":"Alice","start":"2027-01-04T22:00:00.000Z","end":"2027-01-04T23:00:00.000Z"}],"maintenance_sessions":[1,2],"chain":[{"link":"core session t: terminal","supports":null,"start":"2027-01-04T22:02:00.000Z","end":null,"is_end_logged":false,"records":["core.log:3"],"gap":null},{"link":"core session a attached to terminal t","supports":0,"start":"2027-01-04T22:02:00.000Z","end":null,"is_end_logged":false,"records":["core.log:4"],"gap":null},{"link":"core session a: sign-in as alice at the console","supports":1,"start":"2027-01-04T22:01:00.000Z","end":null,"is_end_logged":false,"records":["core.log:1"],"gap":null},{"link":"core session b attached to terminal t","supports":0,"start":"2027-01-04T22:08:00.000Z","end":"2027-01-04T22:11:00.000Z","is_end_logged":false,"records":["core.log:9","core.log:12"],"gap":null},{"link":"core session b: sign-in as bob at the console","supports":3,"start":"2027-01-04T22:01:00.000Z","end":"2027-01-04T22:11:00.000Z","is_end_logged":true,"records":["core.log:2","core.log:12"],"gap":null}]}
{"time":"2027-01-04T22:12:00.000Z","host":"core","account":"admin","command":"reboot","record":"core.log:13","verdict":"approved","person":"Alice","candidate_people":["Alice"],"candidate_scheduled_jobs":[],"gap":null,"windows":[{"job":"CHG-1","person":"Alice","start":"2027-01-04T22:00:00.000Z","end":"2027-01-04T23:00:00.000Z"}],"maintenance_sessions":[1],"chain":[{"link":"core session t: terminal","supports":null,"start":"2027-01-04T22:02:00.000Z","end":null,"is_end_logged":false,"records":["core.log:3"],"gap":null},{"link":"core session a attached to terminal t","supports":0,"start":"2027-01-04T22:02:00.000Z","end":null,"is_end_logged":false,"records":["core.log:4"],"gap":null},{"link":"core session a: sign-in as alice at the console","supports":1,"start":"2027-01-04T22:01:00.000Z","end":null,"is_end_logged":false,"records":["core.log:1"],"gap":null}]}
