{"harbor":1,"best_stars":[[1,2]],"orders":[[1,[
  {"sweep":[{"abreast":[[{"x":480,"y":672},{"x":1760,"y":672}],4]},3]},
  {"sweep":[{"abreast":[[{"x":224,"y":864},{"x":576,"y":704},{"x":1024,"y":576},{"x":1216,"y":576}],4]},7]},
  {"sweep":[{"abreast":[[{"x":1152,"y":576},{"x":1952,"y":736}],4]},7]},
  {"sail":[0,[{"x":576,"y":704},{"x":1024,"y":576},{"x":1216,"y":576},{"x":1952,"y":736}]]}
]],[301,[
  {"sweep":[{"abreast":[[{"x":352,"y":928},{"x":1888,"y":928}],4]},5]},
  {"sweep":[{"abreast":[[{"x":352,"y":928},{"x":1888,"y":928}],4]},5]},
  {"sweep":[{"abreast":[[{"x":352,"y":928},{"x":1888,"y":928}],4]},5]},
  {"sweep":[{"abreast":[[{"x":352,"y":928},{"x":864,"y":928}],4]},6]},
  {"sweep":[{"abreast":[[{"x":352,"y":928},{"x":800,"y":928}],4]},7]},
  {"sweep":[{"abreast":[[{"x":736,"y":928},{"x":1888,"y":928}],4]},7]}
]]]}
