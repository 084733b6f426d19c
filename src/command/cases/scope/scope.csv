kind,job,host,account,command
change,CHG-1,core,admin,apt-get upgrade <word>
change,CHG-1,core,root,reboot
scheduled,backup,core,root,pg_dump
