{"game":{"railway":{"stations":[[{"column":32,"level":2},{"yard":[],"stock":{"slate":0,"timber":1,"bread":2}}],[{"column":28,"level":4},{"yard":[],"stock":{"slate":4,"timber":0,"bread":0}}],[{"column":41,"level":3},{"yard":[],"stock":{"slate":6,"timber":0,"bread":0}}],[{"column":35,"level":6},{"yard":[],"stock":{"slate":6,"timber":0,"bread":0}}],[{"column":56,"level":4},{"yard":[],"stock":{"slate":6,"timber":0,"bread":0}}],[{"column":51,"level":7},{"yard":[],"stock":{"slate":6,"timber":0,"bread":0}}],[{"column":13,"level":0},{"yard":[],"stock":{"slate":0,"timber":6,"bread":6}}],[{"column":21,"level":2},{"yard":[],"stock":{"slate":0,"timber":0,"bread":0}}]],"lines":[{"route":{"head":{"column":21,"level":2},"foot":{"column":13,"level":0},"gear":{"rope":{"friction":4,"rope_limit":96}},"ticks":84,"cost":39},"head":[{"id":7,"cargo":"slate","since":5972}],"foot":[{"id":4,"since":5942},{"id":0,"cargo":"bread","since":5957}],"run":{"down":[{"id":13,"cargo":"slate","since":5873},{"id":10,"cargo":"slate","since":5889}],"up":[{"id":9,"since":5858},{"id":14,"since":5858},{"id":5,"since":5858}],"water":0,"elapsed":77},"tank":1,"is_sluice_open":true,"makes_up_sets":false,"clock":6000,"runs":70},{"route":{"head":{"column":28,"level":4},"foot":{"column":21,"level":2},"gear":{"rope":{"friction":4,"rope_limit":98}},"ticks":80,"cost":37},"head":[],"foot":[],"run":{"down":[{"id":2,"cargo":"slate","since":5987},{"id":15,"cargo":"slate","since":5987}],"up":[{"id":3,"since":5927}],"water":0,"elapsed":13},"tank":0,"is_sluice_open":true,"makes_up_sets":false,"clock":6000,"runs":47},{"route":{"head":{"column":32,"level":2},"foot":{"column":21,"level":2},"gear":"pony","ticks":93,"cost":22},"head":[{"id":11,"since":5997}],"foot":[],"run":{"down":[{"id":1,"cargo":"slate","since":5893}],"up":[],"water":0,"elapsed":22},"tank":0,"is_sluice_open":false,"makes_up_sets":false,"clock":6000,"runs":64},{"route":{"head":{"column":41,"level":3},"foot":{"column":32,"level":2},"gear":{"rope":{"friction":8,"rope_limit":97}},"ticks":82,"cost":38},"head":[],"foot":[],"run":{"down":[{"id":8,"cargo":"slate","since":5908}],"up":[{"id":6,"since":5997}],"water":0,"elapsed":3},"tank":13,"is_sluice_open":true,"makes_up_sets":false,"clock":6000,"runs":56},{"route":{"head":{"column":32,"level":2},"foot":{"column":48,"level":1},"gear":{"rope":{"friction":14,"rope_limit":80}},"ticks":116,"cost":55},"head":[{"id":12,"cargo":"bread","since":292}],"foot":[],"tank":0,"is_sluice_open":false,"makes_up_sets":false,"clock":6000,"runs":0},{"route":{"head":{"column":41,"level":3},"foot":{"column":48,"level":1},"gear":{"rope":{"friction":4,"rope_limit":98}},"ticks":80,"cost":37},"head":[],"foot":[],"tank":0,"is_sluice_open":true,"makes_up_sets":false,"clock":4200,"runs":0}],"books":{"fleet":16,"supplied":{"slate":158,"timber":21,"bread":27},"used":{"slate":123,"timber":14,"bread":17}},"tarn":300,"rained":378,"spilled":64},"orders":{"errands":[[0,{"goal":{"column":32,"level":2},"cargo":"bread"}],[1,{"goal":{"column":13,"level":0},"cargo":"slate"}],[4,{"goal":{"column":41,"level":3}}],[12,{"goal":{"column":48,"level":1},"cargo":"bread"}],[8,{"goal":{"column":13,"level":0},"cargo":"slate"}],[10,{"goal":{"column":13,"level":0},"cargo":"slate"}],[14,{"goal":{"column":41,"level":3}}],[13,{"goal":{"column":13,"level":0},"cargo":"slate"}],[9,{"goal":{"column":41,"level":3}}],[5,{"goal":{"column":28,"level":4}}],[7,{"goal":{"column":13,"level":0},"cargo":"slate"}],[3,{"goal":{"column":28,"level":4}}],[2,{"goal":{"column":13,"level":0},"cargo":"slate"}],[15,{"goal":{"column":13,"level":0},"cargo":"slate"}],[6,{"goal":{"column":41,"level":3}}],[11,{"goal":{"column":28,"level":4}}]],"pauses":[[9,4],[10,4],[3,4],[4,4],[5,4],[6,4],[11,4],[12,4],[13,4],[14,4],[15,4],[0,4],[1,4],[2,4],[7,4],[8,4]],"last_yards":[[9,{"column":13,"level":0}],[10,{"column":21,"level":2}],[3,{"column":21,"level":2}],[4,{"column":13,"level":0}],[5,{"column":13,"level":0}],[6,{"column":32,"level":2}],[11,{"column":32,"level":2}],[12,{"column":32,"level":2}],[13,{"column":21,"level":2}],[14,{"column":13,"level":0}],[15,{"column":28,"level":4}],[0,{"column":13,"level":0}],[1,{"column":32,"level":2}],[2,{"column":28,"level":4}],[7,{"column":21,"level":2}],[8,{"column":41,"level":3}]],"standing_orders":{"resting":[]}},"villages":[{"hamlet":"pentre","houses":8,"larder":1352,"beams":0,"sawing":350},{"hamlet":"nant_isaf","houses":2,"larder":0,"beams":0,"sawing":0},{"hamlet":"fachwen","houses":2,"larder":0,"beams":0,"sawing":0},{"hamlet":"bryn_oer","houses":2,"larder":0,"beams":0,"sawing":0}],"quarries":[{"gallery":"matilda","work":311,"won":70},{"gallery":"wellington","work":4,"won":59},{"gallery":"california","work":0,"won":2},{"gallery":"abyssinia","work":0,"won":2},{"gallery":"australia","work":0,"won":2}],"ship":{"leg":"moored","ticks":60,"slate":6},"funds":377,"tick":6000,"goals_met":[],"returns":{"earlier":[11,9,12,13,13],"covered":[{"ticks":600,"shipped":15,"cut":[["matilda",9],["wellington",5]],"traffic":[[{"head":{"column":21,"level":2},"foot":{"column":13,"level":0},"gear":{"rope":{"friction":4,"rope_limit":96}},"ticks":84,"cost":39},{"runs":7,"down":15,"up":13,"water":0}],[{"head":{"column":28,"level":4},"foot":{"column":21,"level":2},"gear":{"rope":{"friction":4,"rope_limit":98}},"ticks":80,"cost":37},{"runs":5,"down":8,"up":7,"water":0}],[{"head":{"column":32,"level":2},"foot":{"column":21,"level":2},"gear":"pony","ticks":93,"cost":22},{"runs":6,"down":4,"up":5,"water":0}],[{"head":{"column":41,"level":3},"foot":{"column":32,"level":2},"gear":{"rope":{"friction":8,"rope_limit":97}},"ticks":82,"cost":38},{"runs":5,"down":5,"up":5,"water":0}]]},{"ticks":600,"shipped":10,"cut":[["matilda",9],["wellington",6]],"traffic":[[{"head":{"column":28,"level":4},"foot":{"column":21,"level":2},"gear":{"rope":{"friction":4,"rope_limit":98}},"ticks":80,"cost":37},{"runs":6,"down":7,"up":7,"water":0}],[{"head":{"column":32,"level":2},"foot":{"column":21,"level":2},"gear":"pony","ticks":93,"cost":22},{"runs":7,"down":7,"up":7,"water":0}],[{"head":{"column":21,"level":2},"foot":{"column":13,"level":0},"gear":{"rope":{"friction":4,"rope_limit":96}},"ticks":84,"cost":39},{"runs":7,"down":12,"up":13,"water":0}],[{"head":{"column":41,"level":3},"foot":{"column":32,"level":2},"gear":{"rope":{"friction":8,"rope_limit":97}},"ticks":82,"cost":38},{"runs":6,"down":6,"up":6,"water":0}]]},{"ticks":600,"shipped":13,"cut":[["wellington",6],["matilda",7]],"traffic":[[{"head":{"column":28,"level":4},"foot":{"column":21,"level":2},"gear":{"rope":{"friction":4,"rope_limit":98}},"ticks":80,"cost":37},{"runs":5,"down":7,"up":7,"water":0}],[{"head":{"column":21,"level":2},"foot":{"column":13,"level":0},"gear":{"rope":{"friction":4,"rope_limit":96}},"ticks":84,"cost":39},{"runs":7,"down":13,"up":13,"water":0}],[{"head":{"column":41,"level":3},"foot":{"column":32,"level":2},"gear":{"rope":{"friction":8,"rope_limit":97}},"ticks":82,"cost":38},{"runs":6,"down":6,"up":6,"water":17}],[{"head":{"column":32,"level":2},"foot":{"column":21,"level":2},"gear":"pony","ticks":93,"cost":22},{"runs":6,"down":5,"up":5,"water":0}]]},{"ticks":600,"shipped":11,"cut":[["wellington",6],["matilda",6]],"traffic":[[{"head":{"column":21,"level":2},"foot":{"column":13,"level":0},"gear":{"rope":{"friction":4,"rope_limit":96}},"ticks":84,"cost":39},{"runs":7,"down":11,"up":11,"water":0}],[{"head":{"column":28,"level":4},"foot":{"column":21,"level":2},"gear":{"rope":{"friction":4,"rope_limit":98}},"ticks":80,"cost":37},{"runs":4,"down":5,"up":6,"water":0}],[{"head":{"column":32,"level":2},"foot":{"column":21,"level":2},"gear":"pony","ticks":93,"cost":22},{"runs":6,"down":6,"up":6,"water":0}],[{"head":{"column":41,"level":3},"foot":{"column":32,"level":2},"gear":{"rope":{"friction":8,"rope_limit":97}},"ticks":82,"cost":38},{"runs":6,"down":6,"up":6,"water":0}]]},{"ticks":600,"shipped":16,"cut":[["wellington",6],["matilda",7]],"traffic":[[{"head":{"column":32,"level":2},"foot":{"column":21,"level":2},"gear":"pony","ticks":93,"cost":22},{"runs":7,"down":6,"up":6,"water":0}],[{"head":{"column":21,"level":2},"foot":{"column":13,"level":0},"gear":{"rope":{"friction":4,"rope_limit":96}},"ticks":84,"cost":39},{"runs":7,"down":14,"up":13,"water":0}],[{"head":{"column":28,"level":4},"foot":{"column":21,"level":2},"gear":{"rope":{"friction":4,"rope_limit":98}},"ticks":80,"cost":37},{"runs":6,"down":9,"up":9,"water":0}],[{"head":{"column":41,"level":3},"foot":{"column":32,"level":2},"gear":{"rope":{"friction":8,"rope_limit":97}},"ticks":82,"cost":38},{"runs":5,"down":5,"up":5,"water":0}]]}],"unfinished":{"ticks":0,"shipped":0,"cut":[],"traffic":[]}}},"spare_ticks":0}