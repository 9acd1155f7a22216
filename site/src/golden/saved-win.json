{"harbor":7,"best_stars":[[7,3]],"orders":[[7,[
  {"sweep":[{"separate":[[{"x":300,"y":780},{"x":1500,"y":780}],[{"x":300,"y":980},{"x":1500,"y":1000}]]},11]},
  {"sweep":[{"abreast":[[{"x":224,"y":864},{"x":576,"y":618},{"x":704,"y":618},{"x":1024,"y":864},{"x":1152,"y":864},{"x":1472,"y":1098},{"x":1600,"y":1098},{"x":1952,"y":736}],4]},11]},
  {"sail":[0,[{"x":538,"y":649},{"x":669,"y":625},{"x":754,"y":659},{"x":983,"y":828},{"x":1184,"y":894},{"x":1417,"y":1056},{"x":1536,"y":1093},{"x":1652,"y":1043},{"x":1952,"y":736}]]}
]]]}
