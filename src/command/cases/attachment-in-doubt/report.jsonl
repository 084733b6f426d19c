{"time":"2027-01-04T22:08:00.000Z","host":"core","account":"admin","command":"df","record":"core.log:8","verdict":"unknown_author","person":null,"candidate_people":["Alice"],"candidate_scheduled_jobs":[],"gap":"terminal_reused","windows":[{"job":"CHG-1","person":"Alice","start":"2027-01-04T22:00:00.000Z","end":"2027-01-04T23:00:00.000Z"}],"maintenance_sessions":[1],"chain":[{"link":"core session t: terminal","supports":null,"start":"2027-01-04T22:05:00.000Z","end":null,"is_end_logged":false,"records":["core.log:5"],"gap":null},{"link":"core session a attached to terminal t","supports":0,"start":"2027-01-04T22:05:00.000Z","end":"2027-01-04T22:09:00.000Z","is_end_logged":true,"records":["core.log:3","core.log:9"],"gap":"terminal_reused"},{"link":"core session a: sign-in as alice at the console","supports":1,"start":"2027-01-04T22:01:00.000Z","end":null,"is_end_logged":false,"records":["core.log:1"],"gap":null}]}
{"time":"2027-01-04T22:10:00.000Z","host":"core","account":"admin","command":"reboot","record":"core.log:10","verdict":"unknown_author","person":null,"candidate_people":[],"candidate_scheduled_jobs":[],"gap":"unattended","windows":[],"maintenance_sessions":[],"chain":[{"link":"core session t: terminal","supports":null,"start":"2027-01-04T22:05:00.000Z","end":null,"is_end_logged":false,"records":["core.log:5"],"gap":"unattended"}]}
