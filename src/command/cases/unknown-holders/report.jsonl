{"time":"2027-01-04T22:00:00.000Z","host":"core","account":"admin","command":"before","record":"core.log:1","verdict":"unknown_author","person":null,"candidate_people":[],"candidate_scheduled_jobs":[],"gap":"no_session","windows":[],"maintenance_sessions":[],"chain":[]}
{"time":"2027-01-04T22:01:00.000Z","host":"core","account":"admin","command":"tie","record":"core.log:3","verdict":"unknown_author","person":null,"candidate_people":["Alice"],"candidate_scheduled_jobs":[],"gap":"start_not_logged","windows":[{"job":"CHG-1","person":"Alice","start":"2027-01-04T22:00:00.000Z","end":"2027-01-04T23:00:00.000Z"}],"maintenance_sessions":[1],"chain":[{"link":"core session 1: held by someone unknown","supports":null,"start":null,"end":"2027-01-04T22:01:00.000Z","is_end_logged":false,"records":["core.log:1","core.log:2"],"gap":"start_not_logged"},{"link":"core session 1: sign-in as alice at the console","supports":null,"start":"2027-01-04T22:01:00.000Z","end":"2027-01-04T22:03:00.000Z","is_end_logged":false,"records":["core.log:2","core.log:5"],"gap":null}]}
{"time":"2027-01-04T22:02:00.000Z","host":"core","account":"admin","command":"hers","record":"core.log:4","verdict":"approved","person":"Alice","candidate_people":["Alice"],"candidate_scheduled_jobs":[],"gap":null,"windows":[{"job":"CHG-1","person":"Alice","start":"2027-01-04T22:00:00.000Z","end":"2027-01-04T23:00:00.000Z"}],"maintenance_sessions":[1],"chain":[{"link":"core session 1: sign-in as alice at the console","supports":null,"start":"2027-01-04T22:01:00.000Z","end":"2027-01-04T22:03:00.000Z","is_end_logged":false,"records":["core.log:2","core.log:5"],"gap":null}]}
{"time":"2027-01-04T22:04:00.000Z","host":"core","account":"admin","command":"rebooted","record":"core.log:6","verdict":"unknown_author","person":null,"candidate_people":[],"candidate_scheduled_jobs":[],"gap":"start_not_logged","windows":[],"maintenance_sessions":[],"chain":[{"link":"core session 1: held by someone unknown","supports":null,"start":null,"end":null,"is_end_logged":false,"records":["core.log:6"],"gap":"start_not_logged"}]}
{"time":"2027-01-04T22:05:00.000Z","host":"core","account":"admin","command":"unstarted","record":"core.log:7","verdict":"unknown_author","person":null,"candidate_people":[],"candidate_scheduled_jobs":[],"gap":"start_not_logged","windows":[],"maintenance_sessions":[],"chain":[{"link":"core session 2: held by someone unknown","supports":null,"start":null,"end":"2027-01-04T22:06:00.000Z","is_end_logged":true,"records":["core.log:8"],"gap":"start_not_logged"}]}
{"time":"2027-01-04T22:08:00.000Z","host":"core","account":"admin","command":"orphan","record":"core.log:10","verdict":"unknown_author","person":null,"candidate_people":[],"candidate_scheduled_jobs":[],"gap":"no_parent","windows":[],"maintenance_sessions":[],"chain":[{"link":"core session 3: switch to admin from session 9","supports":null,"start":"2027-01-04T22:07:00.000Z","end":null,"is_end_logged":false,"records":["core.log:9"],"gap":"no_parent"}]}
