{"game":{"railway":{"stations":[[{"column":32,"level":2},{"yard":[],"stock":{"slate":0,"timber":0,"bread":0}}],[{"column":28,"level":4},{"yard":[],"stock":{"slate":6,"timber":0,"bread":0}}],[{"column":41,"level":3},{"yard":[],"stock":{"slate":5,"timber":0,"bread":0}}],[{"column":35,"level":6},{"yard":[],"stock":{"slate":6,"timber":0,"bread":0}}],[{"column":56,"level":4},{"yard":[],"stock":{"slate":6,"timber":0,"bread":0}}],[{"column":51,"level":7},{"yard":[],"stock":{"slate":6,"timber":0,"bread":0}}],[{"column":13,"level":0},{"yard":[],"stock":{"slate":0,"timber":6,"bread":6}}],[{"column":21,"level":2},{"yard":[],"stock":{"slate":0,"timber":0,"bread":0}}]],"lines":[{"route":{"head":{"column":21,"level":2},"foot":{"column":13,"level":0},"gear":{"rope":{"friction":4,"rope_limit":96}},"ticks":84,"cost":39},"head":[{"id":5,"cargo":"slate","since":4490},{"id":3,"cargo":"slate","since":4490}],"foot":[{"id":13,"since":4441},{"id":0,"since":4441}],"run":{"down":[{"id":15,"cargo":"slate","since":4397}],"up":[{"id":6,"cargo":"timber","since":4372}],"water":0,"elapsed":78},"tank":12,"is_sluice_open":true,"clock":4500,"runs":51},{"route":{"head":{"column":28,"level":4},"foot":{"column":21,"level":2},"gear":{"rope":{"friction":4,"rope_limit":98}},"ticks":80,"cost":37},"head":[{"id":8,"cargo":"slate","since":4310}],"foot":[],"tank":0,"is_sluice_open":true,"clock":4500,"runs":37},{"route":{"head":{"column":32,"level":2},"foot":{"column":21,"level":2},"gear":"pony","ticks":93,"cost":22},"head":[],"foot":[],"run":{"down":[{"id":2,"cargo":"slate","since":4465}],"up":[{"id":7,"cargo":"bread","since":4426},{"id":11,"cargo":"bread","since":4426}],"water":0,"elapsed":14},"tank":0,"is_sluice_open":false,"clock":4500,"runs":49},{"route":{"head":{"column":41,"level":3},"foot":{"column":32,"level":2},"gear":{"rope":{"friction":8,"rope_limit":97}},"ticks":82,"cost":38},"head":[{"id":14,"cargo":"slate","since":4480}],"foot":[{"id":9,"since":4490}],"run":{"down":[{"id":12,"cargo":"slate","since":4398}],"up":[{"id":1,"since":4412}],"water":0,"elapsed":39},"tank":0,"is_sluice_open":true,"clock":4500,"runs":46},{"route":{"head":{"column":35,"level":6},"foot":{"column":28,"level":4},"gear":{"rope":{"friction":4,"rope_limit":98}},"ticks":80,"cost":37},"head":[],"foot":[{"id":4,"since":365},{"id":10,"since":881}],"tank":0,"is_sluice_open":false,"clock":1500,"runs":0}],"books":{"fleet":16,"supplied":{"slate":124,"timber":19,"bread":20},"used":{"slate":88,"timber":12,"bread":12}},"tarn":300,"rained":372,"spilled":60},"orders":{"errands":[[15,{"goal":{"column":13,"level":0},"cargo":"slate"}],[3,{"goal":{"column":13,"level":0},"cargo":"slate"}],[11,{"goal":{"column":32,"level":2},"cargo":"bread"}],[2,{"goal":{"column":13,"level":0},"cargo":"slate"}],[4,{"goal":{"column":35,"level":6}}],[12,{"goal":{"column":13,"level":0},"cargo":"slate"}],[5,{"goal":{"column":13,"level":0},"cargo":"slate"}],[6,{"goal":{"column":32,"level":2},"cargo":"timber"}],[9,{"goal":{"column":41,"level":3}}],[10,{"goal":{"column":35,"level":6}}],[0,{"goal":{"column":41,"level":3}}],[1,{"goal":{"column":41,"level":3}}],[8,{"goal":{"column":13,"level":0},"cargo":"slate"}],[7,{"goal":{"column":32,"level":2},"cargo":"bread"}],[13,{"goal":{"column":41,"level":3}}],[14,{"goal":{"column":13,"level":0},"cargo":"slate"}]],"pauses":[[9,4],[10,4],[3,4],[4,4],[5,4],[6,4],[11,4],[12,4],[13,4],[14,4],[15,4],[0,4],[1,4],[2,4],[7,4],[8,4]],"last_yards":[[9,{"column":32,"level":2}],[10,{"column":28,"level":4}],[3,{"column":21,"level":2}],[4,{"column":28,"level":4}],[5,{"column":21,"level":2}],[6,{"column":13,"level":0}],[11,{"column":21,"level":2}],[12,{"column":41,"level":3}],[13,{"column":13,"level":0}],[14,{"column":41,"level":3}],[15,{"column":21,"level":2}],[0,{"column":13,"level":0}],[1,{"column":32,"level":2}],[2,{"column":32,"level":2}],[7,{"column":21,"level":2}],[8,{"column":28,"level":4}]],"standing_orders":{"favored":"wellington","resting":[]}},"villages":[{"hamlet":"pentre","houses":8,"larder":1904,"beams":0,"sawing":0},{"hamlet":"nant_isaf","houses":2,"larder":0,"beams":0,"sawing":0},{"hamlet":"fachwen","houses":2,"larder":0,"beams":0,"sawing":0},{"hamlet":"bryn_oer","houses":2,"larder":0,"beams":0,"sawing":0}],"quarries":[{"gallery":"matilda","work":1,"won":46},{"gallery":"wellington","work":389,"won":49},{"gallery":"california","work":0,"won":2},{"gallery":"abyssinia","work":0,"won":2},{"gallery":"australia","work":0,"won":2}],"ship":{"leg":"moored","ticks":180,"slate":5},"funds":347,"tick":4500,"goals_met":["open_california"],"returns":{"earlier":[13,11],"covered":[{"ticks":600,"shipped":11,"cut":[["matilda",7],["wellington",7]],"traffic":[[{"head":{"column":32,"level":2},"foot":{"column":21,"level":2},"gear":"pony","ticks":93,"cost":22},{"runs":7,"down":8,"up":9,"water":0}],[{"head":{"column":41,"level":3},"foot":{"column":32,"level":2},"gear":{"rope":{"friction":8,"rope_limit":97}},"ticks":82,"cost":38},{"runs":6,"down":6,"up":6,"water":0}],[{"head":{"column":21,"level":2},"foot":{"column":13,"level":0},"gear":{"rope":{"friction":4,"rope_limit":96}},"ticks":84,"cost":39},{"runs":7,"down":11,"up":12,"water":0}],[{"head":{"column":28,"level":4},"foot":{"column":21,"level":2},"gear":{"rope":{"friction":4,"rope_limit":98}},"ticks":80,"cost":37},{"runs":5,"down":6,"up":6,"water":0}]]},{"ticks":600,"shipped":13,"cut":[["matilda",8],["wellington",8]],"traffic":[[{"head":{"column":28,"level":4},"foot":{"column":21,"level":2},"gear":{"rope":{"friction":4,"rope_limit":98}},"ticks":80,"cost":37},{"runs":6,"down":7,"up":7,"water":0}],[{"head":{"column":41,"level":3},"foot":{"column":32,"level":2},"gear":{"rope":{"friction":8,"rope_limit":97}},"ticks":82,"cost":38},{"runs":7,"down":7,"up":7,"water":17}],[{"head":{"column":21,"level":2},"foot":{"column":13,"level":0},"gear":{"rope":{"friction":4,"rope_limit":96}},"ticks":84,"cost":39},{"runs":7,"down":13,"up":12,"water":0}],[{"head":{"column":32,"level":2},"foot":{"column":21,"level":2},"gear":"pony","ticks":93,"cost":22},{"runs":6,"down":8,"up":6,"water":0}]]},{"ticks":600,"shipped":14,"cut":[["matilda",8],["wellington",6]],"traffic":[[{"head":{"column":32,"level":2},"foot":{"column":21,"level":2},"gear":"pony","ticks":93,"cost":22},{"runs":7,"down":6,"up":8,"water":0}],[{"head":{"column":21,"level":2},"foot":{"column":13,"level":0},"gear":{"rope":{"friction":4,"rope_limit":96}},"ticks":84,"cost":39},{"runs":7,"down":14,"up":15,"water":0}],[{"head":{"column":28,"level":4},"foot":{"column":21,"level":2},"gear":{"rope":{"friction":4,"rope_limit":98}},"ticks":80,"cost":37},{"runs":6,"down":7,"up":8,"water":0}],[{"head":{"column":41,"level":3},"foot":{"column":32,"level":2},"gear":{"rope":{"friction":8,"rope_limit":97}},"ticks":82,"cost":38},{"runs":5,"down":5,"up":5,"water":0}]]},{"ticks":600,"shipped":12,"cut":[["matilda",7],["wellington",6]],"traffic":[[{"head":{"column":41,"level":3},"foot":{"column":32,"level":2},"gear":{"rope":{"friction":8,"rope_limit":97}},"ticks":82,"cost":38},{"runs":7,"down":6,"up":7,"water":17}],[{"head":{"column":21,"level":2},"foot":{"column":13,"level":0},"gear":{"rope":{"friction":4,"rope_limit":96}},"ticks":84,"cost":39},{"runs":7,"down":12,"up":13,"water":0}],[{"head":{"column":28,"level":4},"foot":{"column":21,"level":2},"gear":{"rope":{"friction":4,"rope_limit":98}},"ticks":80,"cost":37},{"runs":4,"down":6,"up":5,"water":0}],[{"head":{"column":32,"level":2},"foot":{"column":21,"level":2},"gear":"pony","ticks":93,"cost":22},{"runs":6,"down":7,"up":8,"water":0}]]},{"ticks":600,"shipped":9,"cut":[["wellington",8],["matilda",4]],"traffic":[[{"head":{"column":41,"level":3},"foot":{"column":32,"level":2},"gear":{"rope":{"friction":8,"rope_limit":97}},"ticks":82,"cost":38},{"runs":7,"down":7,"up":7,"water":0}],[{"head":{"column":21,"level":2},"foot":{"column":13,"level":0},"gear":{"rope":{"friction":4,"rope_limit":96}},"ticks":84,"cost":39},{"runs":6,"down":10,"up":10,"water":0}],[{"head":{"column":32,"level":2},"foot":{"column":21,"level":2},"gear":"pony","ticks":93,"cost":22},{"runs":6,"down":8,"up":7,"water":0}],[{"head":{"column":28,"level":4},"foot":{"column":21,"level":2},"gear":{"rope":{"friction":4,"rope_limit":98}},"ticks":80,"cost":37},{"runs":4,"down":3,"up":5,"water":26}]]}],"unfinished":{"ticks":300,"shipped":5,"cut":[["wellington",3],["matilda",1]],"traffic":[[{"head":{"column":32,"level":2},"foot":{"column":21,"level":2},"gear":"pony","ticks":93,"cost":22},{"runs":4,"down":6,"up":5,"water":0}],[{"head":{"column":41,"level":3},"foot":{"column":32,"level":2},"gear":{"rope":{"friction":8,"rope_limit":97}},"ticks":82,"cost":38},{"runs":4,"down":4,"up":4,"water":0}],[{"head":{"column":21,"level":2},"foot":{"column":13,"level":0},"gear":{"rope":{"friction":4,"rope_limit":96}},"ticks":84,"cost":39},{"runs":3,"down":4,"up":4,"water":0}],[{"head":{"column":28,"level":4},"foot":{"column":21,"level":2},"gear":{"rope":{"friction":4,"rope_limit":98}},"ticks":80,"cost":37},{"runs":1,"down":1,"up":1,"water":0}]]}}},"spare_ticks":0}