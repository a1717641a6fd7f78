{"title":"Furfural hydrogenation screen","factors":[{"id":1,"name":"Metal","settings":[{"id":10,"name":"Pd"},{"id":11,"name":"Pt"},{"id":12,"name":"Ru"},{"id":13,"name":"Ni"}]},{"id":2,"name":"Support","settings":[{"id":20,"name":"Carbon"},{"id":21,"name":"Alumina"},{"id":22,"name":"Titania"},{"id":23,"name":"Resin"}]},{"id":3,"name":"Temperature","settings":[{"id":30,"name":"60 °C"},{"id":31,"name":"100 °C"},{"id":32,"name":"140 °C"},{"id":33,"name":"180 °C"}]},{"id":4,"name":"Solvent","settings":[{"id":40,"name":"Water"},{"id":41,"name":"Ethanol"},{"id":42,"name":"Toluene"},{"id":43,"name":"THF"}]}],"clauses":[{"number":1,"when":[{"factor":2,"settings":[23]}],"kind":"forbids","then":{"factor":3,"settings":[32,33]},"reason":"The resin breaks down above 120 °C.","is_on":true},{"number":2,"when":[{"factor":1,"settings":[13]}],"kind":"requires","then":{"factor":3,"settings":[32,33]},"reason":"Nickel is too slow when it's any cooler.","is_on":true},{"number":3,"when":[{"factor":4,"settings":[43]}],"kind":"forbids","then":{"factor":3,"settings":[32,33]},"reason":"Hot THF attacks the reactor's seals.","is_on":true},{"number":4,"when":[{"factor":2,"settings":[21]},{"factor":4,"settings":[40]}],"kind":"forbids","then":{"factor":3,"settings":[32,33]},"reason":"Hot water turns alumina into boehmite.","is_on":true},{"number":5,"when":[{"factor":1,"settings":[12]}],"kind":"requires","then":{"factor":4,"settings":[40,41]},"reason":"Ruthenium needs a protic solvent.","is_on":true},{"number":6,"when":[{"factor":2,"settings":[23]}],"kind":"requires","then":{"factor":4,"settings":[42,43]},"reason":"The beads have to swell.","is_on":true},{"number":7,"when":[{"factor":1,"settings":[11]},{"factor":3,"settings":[32]}],"kind":"requires","then":{"factor":2,"settings":[20]},"reason":"","is_on":true},{"number":8,"when":[{"factor":1,"settings":[11]},{"factor":3,"settings":[32]}],"kind":"requires","then":{"factor":4,"settings":[42]},"reason":"","is_on":true}],"completed":[{"number":2,"settings":[10,23,31,43],"result":"71% yield"}],"listed":[{"number":1,"settings":[13,20,32,42],"result":""},{"number":3,"settings":[11,22,31,42],"result":""},{"number":4,"settings":[11,21,30,40],"result":""},{"number":5,"settings":[12,20,31,40],"result":""},{"number":9,"settings":[12,21,32,41],"result":""},{"number":10,"settings":[10,20,30,43],"result":""},{"number":11,"settings":[10,22,32,40],"result":""},{"number":12,"settings":[11,23,30,42],"result":""},{"number":13,"settings":[11,21,31,43],"result":""},{"number":16,"settings":[10,22,31,41],"result":""},{"number":17,"settings":[12,21,30,41],"result":""},{"number":18,"settings":[11,20,32,42],"result":""},{"number":19,"settings":[10,22,30,43],"result":""},{"number":21,"settings":[10,20,33,42],"result":""},{"number":22,"settings":[10,21,30,42],"result":""}],"numbers_used":22,"has_reopened":true,"has_sheet":true,"reactor":{"vials":4,"shared":[3]},"running":[{"number":6,"settings":[13,22,33,40],"result":"","batch":1},{"number":7,"settings":[11,20,33,41],"result":"","batch":1},{"number":14,"settings":[12,22,33,41],"result":"","batch":1},{"number":15,"settings":[13,21,33,41],"result":"","batch":1}],"batches_started":1,"skipped":[{"number":8,"settings":[10,21,33,42],"result":""}],"has_skipped":true,"was_skipped":[18]}