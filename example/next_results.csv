participant,zone,side,volume
Coolabah Rice,Tributary,sold,25
Gum Flat Olives,Lower,bought,25
