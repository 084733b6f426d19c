kind,job,host,account,command
change,CHG-1042,core,admin,apt-get upgrade <word>
change,CHG-1042,core,root,systemctl restart ledger
scheduled,nightly-backup,core,root,pg_dump ledger
