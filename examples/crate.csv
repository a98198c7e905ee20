id,model,broken
P01,Wrobel 3,battery
P02,Wrobel 4,screen
P03,Wrobel 4,board+camera
P04,Wrobel 3,
P05,Sokol 8,port
P06,Sokol 8 Plus,battery
P07,Orzel X,board+camera
P08,Orzel X Pro,port
P09,Sokol 8 Plus,screen+battery+board+port
