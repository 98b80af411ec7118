from,to,limit
Upper,Junction,100
Tributary,Junction,unlimited
Junction,Lower,150
