{"seed":1,"pending":[],"past":[
[{"open":"weir"},{"open":"culvert"},{"open":"sluice"},{"open":"falls"},{"schedule":["mouth",null]},{"schedule":["landing",null]},{"schedule":["heron",null]},{"choose":["landing","mother",7]},{"choose":["landing","father",5]},{"schedule":["landing","april"]},{"choose":["heron","mother",9]},{"choose":["heron","father",8]},{"schedule":["heron","may"]},{"choose":["mouth","mother",1]},{"choose":["mouth","father",2]},{"schedule":["mouth","march"]}],
[{"open":"weir"},{"open":"culvert"},{"open":"sluice"},{"open":"falls"},{"schedule":["mouth",null]},{"schedule":["landing",null]},{"schedule":["heron",null]},{"choose":["landing","mother",7]},{"choose":["landing","father",5]},{"schedule":["landing","may"]},{"choose":["heron","mother",9]},{"choose":["heron","father",8]},{"schedule":["heron","may"]},{"choose":["mouth","mother",1]},{"choose":["mouth","father",2]},{"schedule":["mouth","april"]}],
[{"open":"culvert"},{"open":"sluice"},{"open":"falls"},{"schedule":["mouth",null]},{"schedule":["landing",null]},{"schedule":["heron",null]},{"schedule":["willow",null]},{"choose":["willow","mother",22]},{"choose":["willow","father",29]},{"schedule":["willow","may"]},{"choose":["heron","mother",8]},{"choose":["heron","father",9]},{"schedule":["heron","may"]},{"choose":["mouth","mother",12]},{"choose":["mouth","father",17]},{"schedule":["mouth","march"]}],
[{"open":"culvert"},{"open":"sluice"},{"open":"falls"},{"schedule":["mouth",null]},{"schedule":["landing",null]},{"schedule":["heron",null]},{"schedule":["willow",null]},{"schedule":["mill",null]},{"choose":["willow","mother",51]},{"choose":["willow","father",54]},{"schedule":["willow","june"]},{"choose":["mill","mother",57]},{"choose":["mill","father",63]},{"schedule":["mill","september"]},{"choose":["heron","mother",46]},{"choose":["heron","father",45]},{"schedule":["heron","march"]}],
[{"open":"sluice"},{"open":"falls"},{"schedule":["mouth",null]},{"schedule":["landing",null]},{"schedule":["heron",null]},{"schedule":["willow",null]},{"schedule":["mill",null]},{"choose":["willow","mother",54]},{"choose":["willow","father",51]},{"schedule":["willow","may"]},{"choose":["heron","mother",9]},{"choose":["heron","father",10]},{"schedule":["heron","may"]},{"choose":["mouth","mother",12]},{"choose":["mouth","father",17]},{"schedule":["mouth","march"]}],
[{"open":"sluice"},{"open":"falls"},{"schedule":["mouth",null]},{"schedule":["landing",null]},{"schedule":["heron",null]},{"schedule":["willow",null]},{"schedule":["mill",null]},{"schedule":["forks",null]},{"choose":["willow","mother",93]},{"choose":["willow","father",94]},{"schedule":["willow","june"]},{"choose":["heron","mother",103]},{"choose":["heron","father",102]},{"schedule":["heron","march"]},{"choose":["forks","mother",88]},{"choose":["forks","father",89]},{"schedule":["forks","april"]}],
[{"open":"sluice"},{"open":"falls"},{"schedule":["mouth",null]},{"schedule":["landing",null]},{"schedule":["heron",null]},{"schedule":["willow",null]},{"schedule":["mill",null]},{"schedule":["forks",null]},{"choose":["forks","mother",130]},{"choose":["forks","father",134]},{"schedule":["forks","august"]},{"choose":["heron","mother",103]},{"choose":["heron","father",102]},{"schedule":["heron","march"]},{"choose":["willow","mother",113]},{"choose":["willow","father",115]},{"schedule":["willow","march"]}],
[{"open":"falls"},{"schedule":["mouth",null]},{"schedule":["landing",null]},{"schedule":["heron",null]},{"schedule":["willow",null]},{"schedule":["mill",null]},{"schedule":["forks",null]},{"choose":["forks","mother",159]},{"choose":["forks","father",161]},{"schedule":["forks","august"]},{"choose":["heron","mother",138]},{"choose":["heron","father",143]},{"schedule":["heron","march"]},{"choose":["willow","mother",113]},{"choose":["willow","father",115]},{"schedule":["willow","march"]}],
[{"open":"falls"},{"schedule":["mouth",null]},{"schedule":["landing",null]},{"schedule":["heron",null]},{"schedule":["willow",null]},{"schedule":["mill",null]},{"schedule":["forks",null]},{"schedule":["glide",null]},{"choose":["forks","mother",186]},{"choose":["forks","father",159]},{"schedule":["forks","august"]},{"choose":["heron","mother",166]},{"choose":["heron","father",138]},{"schedule":["heron","march"]},{"choose":["glide","mother",179]},{"choose":["glide","father",182]},{"schedule":["glide","april"]}],
[{"open":"falls"},{"schedule":["mouth",null]},{"schedule":["landing",null]},{"schedule":["heron",null]},{"schedule":["willow",null]},{"schedule":["mill",null]},{"schedule":["forks",null]},{"schedule":["glide",null]},{"schedule":["alder",null]},{"choose":["forks","mother",186]},{"choose":["forks","father",218]},{"schedule":["forks","august"]},{"choose":["alder","mother",201]},{"choose":["alder","father",203]},{"schedule":["alder","april"]},{"choose":["glide","mother",204]},{"choose":["glide","father",179]},{"schedule":["glide","april"]}],
[{"schedule":["mouth",null]},{"schedule":["landing",null]},{"schedule":["heron",null]},{"schedule":["willow",null]},{"schedule":["mill",null]},{"schedule":["forks",null]},{"schedule":["glide",null]},{"schedule":["alder",null]},{"schedule":["tarn",null]},{"choose":["forks","mother",186]},{"choose":["forks","father",218]},{"schedule":["forks","august"]},{"choose":["alder","mother",201]},{"choose":["alder","father",203]},{"schedule":["alder","may"]}],
[{"schedule":["mouth",null]},{"schedule":["landing",null]},{"schedule":["heron",null]},{"schedule":["willow",null]},{"schedule":["mill",null]},{"schedule":["forks",null]},{"schedule":["glide",null]},{"schedule":["alder",null]},{"schedule":["tarn",null]},{"schedule":["cress",null]},{"schedule":["source",null]},{"choose":["cress","mother",246]},{"choose":["cress","father",262]},{"schedule":["cress","may"]}],
[{"schedule":["mouth",null]},{"schedule":["landing",null]},{"schedule":["heron",null]},{"schedule":["willow",null]},{"schedule":["mill",null]},{"schedule":["forks",null]},{"schedule":["glide",null]},{"schedule":["alder",null]},{"schedule":["tarn",null]},{"schedule":["cress",null]},{"schedule":["source",null]},{"choose":["cress","mother",278]},{"choose":["cress","father",246]},{"schedule":["cress","may"]}]
]}
