island,branch,network,range,devices,fixed,zones
Jawa,Jakarta,data center,10.0.0.0/16,400,yes,
Jawa,Surabaya,tellers,192.168.1.0/24,35,no,core
Jawa,Surabaya,cameras,192.168.2.0/24,16,no,cctv
Bali,Denpasar,tellers,192.168.2.0/255.255.255.0,20,no,core
Bali,Denpasar,cameras,192.168.3.0/24,8,no,cctv
Flores,Ende,tellers,10.0.4.0/24,9,no,core
Flores,Maumere,tellers,192.168.2.0/25,11,no,core
Ambon,Ambon,tellers,192.168.1.0/24,6,no,core
