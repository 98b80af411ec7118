participant,zone,side,volume
Alder Farms,Upper,sold,120
Banksia Dairy,Upper,sold,45
Coolabah Rice,Tributary,sold,60
Dunn Orchards,Lower,sold,25.5
Eastbank Vines,Lower,bought,25.5
Ferris Almonds,Lower,bought,100
Gum Flat Olives,Lower,bought,60
Hillview Citrus,Upper,bought,45
Ironbark Hay,Tributary,bought,20
