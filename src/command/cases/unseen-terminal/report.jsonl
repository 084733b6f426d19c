{"time":"2027-01-04T22:09:00.000Z","host":"core","account":"admin","command":"reboot","record":"core.log:9","verdict":"unknown_author","person":null,"candidate_people":["Bob","Alice"],"candidate_scheduled_jobs":[],"gap":"maybe_detached","windows":[{"job":"CHG-1","person":"Alice","start":"2027-01-04T22:00:00.000Z","end":"2027-01-04T23:00:00.000Z"}],"maintenance_sessions":[2,1],"chain":[{"link":"core session t: terminal","supports":null,"start":"2027-01-04T22:05:00.000Z","end":null,"is_end_logged":false,"records":["core.log:5"],"gap":null},{"link":"core session b attached to terminal t","supports":0,"start":"2027-01-04T22:05:00.000Z","end":null,"is_end_logged":false,"records":["core.log:6"],"gap":"maybe_detached"},{"link":"core session b: sign-in as bob at the console","supports":1,"start":"2027-01-04T22:01:00.000Z","end":null,"is_end_logged":false,"records":["core.log:2"],"gap":null},{"link":"core session a attached to terminal t","supports":0,"start":"2027-01-04T22:06:00.000Z","end":null,"is_end_logged":false,"records":["core.log:8"],"gap":null},{"link":"core session a: sign-in as alice at the console","supports":3,"start":"2027-01-04T22:01:00.000Z","end":null,"is_end_logged":false,"records":["core.log:1"],"gap":null}]}
