{"game":{"railway":{"stations":[[{"column":32,"level":2},{"yard":[{"id":2,"cargo":"bread","since":4381},{"id":12,"cargo":"timber","since":4381},{"id":6,"cargo":"slate","since":4417}],"stock":{"slate":0,"timber":0,"bread":0}}],[{"column":28,"level":4},{"yard":[],"stock":{"slate":5,"timber":0,"bread":0}}],[{"column":41,"level":3},{"yard":[{"id":9,"since":4316}],"stock":{"slate":6,"timber":0,"bread":0}}],[{"column":35,"level":6},{"yard":[],"stock":{"slate":6,"timber":0,"bread":0}}],[{"column":56,"level":4},{"yard":[],"stock":{"slate":6,"timber":0,"bread":0}}],[{"column":51,"level":7},{"yard":[],"stock":{"slate":6,"timber":0,"bread":0}}],[{"column":13,"level":0},{"yard":[],"stock":{"slate":0,"timber":6,"bread":6}}],[{"column":21,"level":2},{"yard":[{"id":11,"since":4331},{"id":7,"cargo":"slate","since":4402}],"stock":{"slate":0,"timber":0,"bread":0}}]],"lines":[{"route":{"head":{"column":21,"level":2},"foot":{"column":13,"level":0},"gear":{"rope":{"friction":4,"rope_limit":96}},"ticks":84,"cost":39},"head":[{"id":0,"cargo":"slate","since":4465},{"id":3,"cargo":"slate","since":4465}],"foot":[{"id":8,"since":4396},{"id":14,"since":4480}],"run":{"down":[{"id":5,"cargo":"slate","since":4409}],"up":[{"id":13,"since":4396},{"id":4,"since":4396}],"water":0,"elapsed":39},"tank":1,"is_sluice_open":true,"clock":4500,"runs":53},{"route":{"head":{"column":28,"level":4},"foot":{"column":21,"level":2},"gear":{"rope":{"friction":4,"rope_limit":98}},"ticks":80,"cost":37},"head":[{"id":15,"cargo":"slate","since":4480}],"foot":[],"tank":2,"is_sluice_open":true,"clock":4500,"runs":42},{"route":{"head":{"column":32,"level":2},"foot":{"column":21,"level":2},"gear":"pony","ticks":93,"cost":22},"head":[],"foot":[],"run":{"down":[],"up":[{"id":10,"cargo":"bread","since":4465}],"water":0,"elapsed":2},"tank":0,"is_sluice_open":false,"clock":4500,"runs":49},{"route":{"head":{"column":41,"level":3},"foot":{"column":32,"level":2},"gear":{"rope":{"friction":8,"rope_limit":97}},"ticks":82,"cost":38},"head":[],"foot":[{"id":1,"since":4409}],"tank":2,"is_sluice_open":true,"clock":4500,"runs":42}],"books":{"fleet":16,"supplied":{"slate":131,"timber":19,"bread":20},"used":{"slate":96,"timber":12,"bread":12}},"tarn":300,"rained":339,"spilled":34},"orders":{"errands":[[3,{"goal":{"column":13,"level":0},"cargo":"slate"}],[6,{"goal":{"column":13,"level":0},"cargo":"slate"}],[12,{"goal":{"column":32,"level":2},"cargo":"timber"}],[9,{"goal":{"column":41,"level":3}}],[8,{"goal":{"column":28,"level":4}}],[10,{"goal":{"column":32,"level":2},"cargo":"bread"}],[4,{"goal":{"column":28,"level":4}}],[7,{"goal":{"column":13,"level":0},"cargo":"slate"}],[11,{"goal":{"column":28,"level":4}}],[1,{"goal":{"column":41,"level":3}}],[2,{"goal":{"column":32,"level":2},"cargo":"bread"}],[5,{"goal":{"column":13,"level":0},"cargo":"slate"}],[0,{"goal":{"column":13,"level":0},"cargo":"slate"}],[13,{"goal":{"column":28,"level":4}}],[15,{"goal":{"column":13,"level":0},"cargo":"slate"}],[14,{"goal":{"column":41,"level":3}}]],"pauses":[[9,2],[10,4],[3,4],[4,4],[5,4],[6,2],[11,1],[12,1],[13,4],[14,4],[15,4],[0,4],[1,4],[2,1],[7,1],[8,4]],"last_yards":[[9,{"column":41,"level":3}],[10,{"column":21,"level":2}],[3,{"column":21,"level":2}],[4,{"column":13,"level":0}],[5,{"column":21,"level":2}],[6,{"column":32,"level":2}],[11,{"column":21,"level":2}],[12,{"column":32,"level":2}],[13,{"column":13,"level":0}],[14,{"column":13,"level":0}],[15,{"column":28,"level":4}],[0,{"column":21,"level":2}],[1,{"column":32,"level":2}],[2,{"column":32,"level":2}],[7,{"column":21,"level":2}],[8,{"column":13,"level":0}]]},"villages":[{"hamlet":"pentre","houses":8,"larder":1904,"beams":0,"sawing":0},{"hamlet":"nant_isaf","houses":2,"larder":0,"beams":0,"sawing":0},{"hamlet":"fachwen","houses":2,"larder":0,"beams":0,"sawing":0},{"hamlet":"bryn_oer","houses":2,"larder":0,"beams":0,"sawing":0}],"quarries":[{"gallery":"matilda","work":395,"won":55},{"gallery":"wellington","work":10,"won":47},{"gallery":"california","work":0,"won":2},{"gallery":"abyssinia","work":0,"won":2},{"gallery":"australia","work":0,"won":2}],"ship":{"leg":"moored","ticks":180,"slate":7},"funds":388,"tick":4500,"goals_met":[]},"spare_ticks":0}