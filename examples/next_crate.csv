id,model,broken
P10,Orzel X,screen
P11,Orzel X Pro,battery
P12,Sokol 8,camera
P13,Wrobel 4,
