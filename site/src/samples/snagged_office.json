{"day":0,"has_rung":true,"cubicles":[{"center":{"x":27,"y":9},"due":0,"station":{"name":"Hello, It's Me","topic":{"story":0},"platform":{"x":27,"y":11}}},{"center":{"x":34,"y":11},"due":1,"station":{"name":"Did You Eat","topic":{"story":1},"platform":{"x":34,"y":13}}},{"center":{"x":42,"y":17},"due":2,"station":{"name":"Mind the Ice","topic":{"story":2},"platform":{"x":40,"y":17}}},{"center":{"x":36,"y":21},"due":3,"station":{"name":"No You Hang Up","topic":{"story":3},"platform":{"x":36,"y":23}}},{"center":{"x":26,"y":23},"due":4,"station":{"name":"Whose Cat","topic":{"story":4},"platform":{"x":26,"y":21}}},{"center":{"x":19,"y":14},"due":5,"station":{"name":"Just a Colleague","topic":{"story":5},"platform":{"x":17,"y":16}}},{"center":{"x":14,"y":7},"due":6,"station":{"name":"You Went in the Shed","topic":{"story":6},"platform":{"x":16,"y":7}}},{"center":{"x":7,"y":5},"due":7,"station":{"name":"It Came in the Post","topic":{"story":7},"platform":{"x":7,"y":3}}},{"center":{"x":3,"y":15},"due":8,"station":{"name":"Anita Says Fog","topic":{"story":8},"platform":{"x":5,"y":15}}},{"center":{"x":9,"y":21},"due":9,"station":{"name":"Lay Another Place","topic":{"story":9},"platform":{"x":7,"y":23}}},{"center":{"x":15,"y":27},"due":10,"station":{"name":"At Your Age","topic":{"story":10},"platform":{"x":13,"y":29}}},{"center":{"x":26,"y":30},"due":11,"station":{"name":"A Whole Width","topic":{"story":11},"platform":{"x":26,"y":32}}},{"center":{"x":31,"y":35},"due":12,"station":{"name":"Who's Leonard","topic":{"story":12},"platform":{"x":33,"y":33}}},{"center":{"x":30,"y":39},"due":13,"station":{"name":"I Didn't Mean It","topic":{"story":13},"platform":{"x":30,"y":41}}},{"center":{"x":21,"y":41},"due":14,"station":{"name":"In the Actual Sea","topic":{"story":14},"platform":{"x":21,"y":39}}},{"center":{"x":13,"y":41},"due":15,"station":{"name":"Gran's Ring","topic":{"story":15},"platform":{"x":13,"y":39}}},{"center":{"x":9,"y":43},"due":16,"station":{"name":"She Said Yes","topic":{"story":16},"platform":{"x":7,"y":41}}},{"center":{"x":7,"y":49},"due":17,"station":{"name":"Not the Green Hat","topic":{"story":17},"platform":{"x":7,"y":51}}},{"center":{"x":15,"y":49},"due":18,"station":{"name":"Look Left of the Pier","topic":{"story":18},"platform":{"x":15,"y":51}}},{"center":{"x":24,"y":51},"due":19,"station":{"name":"You Danced","topic":{"story":19},"platform":{"x":24,"y":49}}},{"center":{"x":32,"y":49},"due":20,"station":{"name":"Start Knitting","topic":{"story":20},"platform":{"x":32,"y":51}}},{"center":{"x":40,"y":47},"due":21,"station":{"name":"Now You Tell Me","topic":{"story":21},"platform":{"x":42,"y":49}}},{"center":{"x":54,"y":41},"due":22,"station":{"name":"What Sort of Tests","topic":{"story":22},"platform":{"x":54,"y":39}}},{"center":{"x":63,"y":40},"due":23,"station":{"name":"Read Me the Letter","topic":{"story":23},"platform":{"x":61,"y":42}}},{"center":{"x":69,"y":46},"due":24,"station":{"name":"She's Early","topic":{"story":24},"platform":{"x":67,"y":48}}},{"center":{"x":75,"y":49},"due":25,"station":{"name":"Was I Like This","topic":{"story":25},"platform":{"x":75,"y":51}}},{"center":{"x":83,"y":47},"due":26,"station":{"name":"The Hat Suits You","topic":{"story":26},"platform":{"x":83,"y":49}}},{"center":{"x":83,"y":41},"due":27,"station":{"name":"Say That Again","topic":{"story":27},"platform":{"x":83,"y":39}}},{"center":{"x":74,"y":37},"due":28,"station":{"name":"Sand in Everything","topic":{"story":28},"platform":{"x":74,"y":39}}},{"center":{"x":62,"y":33},"due":29,"station":{"name":"She's Got Your Frown","topic":{"story":29},"platform":{"x":62,"y":31}}},{"center":{"x":58,"y":26},"due":30,"station":{"name":"How Long Have You Known","topic":{"story":30},"platform":{"x":56,"y":24}}},{"center":{"x":67,"y":24},"due":31,"station":{"name":"Bed by the Window","topic":{"story":31},"platform":{"x":67,"y":22}}},{"center":{"x":77,"y":26},"due":32,"station":{"name":"I'll Just Talk","topic":{"story":32},"platform":{"x":75,"y":28}}},{"center":{"x":82,"y":27},"due":33,"station":{"name":"With You by Four","topic":{"story":33},"platform":{"x":82,"y":29}}},{"center":{"x":86,"y":15},"due":34,"station":{"name":"After the Tone","topic":{"story":34},"platform":{"x":84,"y":17}}},{"center":{"x":89,"y":9},"due":35,"station":{"name":"We'll Have the Cat","topic":{"story":35},"platform":{"x":87,"y":9}}},{"center":{"x":81,"y":5},"due":36,"station":{"name":"You Wrote It All Down","topic":{"story":36},"platform":{"x":81,"y":3}}},{"center":{"x":70,"y":6},"due":37,"station":{"name":"No, I'll Hang Up","topic":{"story":37},"platform":{"x":72,"y":8}}},{"center":{"x":66,"y":13},"due":38,"station":{"name":"They Still Tell Me","topic":{"story":38},"platform":{"x":66,"y":11}}},{"center":{"x":56,"y":11},"due":39,"station":{"name":"Hello, It's Daddy","topic":{"story":39},"platform":{"x":56,"y":13}}},{"center":{"x":56,"y":19},"due":2},{"center":{"x":30,"y":29},"due":4},{"center":{"x":42,"y":42},"due":7},{"center":{"x":67,"y":42},"due":10},{"center":{"x":51,"y":47},"due":13},{"center":{"x":38,"y":11},"due":0,"station":{"name":"Hang On, I'm Snagged","topic":{"aside":[0,0]},"platform":{"x":40,"y":9}}}],"way":[{"x":27,"y":11},{"x":28,"y":11},{"x":29,"y":11},{"x":30,"y":11},{"x":31,"y":12},{"x":32,"y":13},{"x":33,"y":13},{"x":34,"y":13},{"x":35,"y":13},{"x":36,"y":13},{"x":36,"y":12},{"x":36,"y":11},{"x":36,"y":10},{"x":36,"y":9},{"x":37,"y":9},{"x":38,"y":8},{"x":39,"y":8},{"x":40,"y":9},{"x":41,"y":10},{"x":41,"y":11},{"x":41,"y":12},{"x":41,"y":13},{"x":41,"y":14},{"x":40,"y":15},{"x":40,"y":16},{"x":40,"y":17},{"x":40,"y":18},{"x":40,"y":19},{"x":40,"y":20},{"x":39,"y":21},{"x":38,"y":22},{"x":37,"y":23},{"x":36,"y":23},{"x":35,"y":23},{"x":34,"y":23},{"x":33,"y":23},{"x":32,"y":23},{"x":31,"y":23},{"x":30,"y":23},{"x":29,"y":22},{"x":28,"y":21},{"x":27,"y":21},{"x":26,"y":21},{"x":25,"y":21},{"x":24,"y":21},{"x":23,"y":21},{"x":22,"y":21},{"x":21,"y":20},{"x":20,"y":19},{"x":19,"y":18},{"x":18,"y":17},{"x":17,"y":16},{"x":16,"y":15},{"x":16,"y":14},{"x":16,"y":13},{"x":16,"y":12},{"x":16,"y":11},{"x":16,"y":10},{"x":16,"y":9},{"x":16,"y":8},{"x":16,"y":7},{"x":16,"y":6},{"x":15,"y":5},{"x":14,"y":4},{"x":13,"y":3},{"x":12,"y":3},{"x":11,"y":3},{"x":10,"y":3},{"x":9,"y":3},{"x":8,"y":3},{"x":7,"y":3},{"x":6,"y":3},{"x":5,"y":4},{"x":4,"y":5},{"x":3,"y":6},{"x":3,"y":7},{"x":3,"y":8},{"x":3,"y":9},{"x":3,"y":10},{"x":3,"y":11},{"x":4,"y":12},{"x":5,"y":13},{"x":5,"y":14},{"x":5,"y":15},{"x":5,"y":16},{"x":5,"y":17},{"x":5,"y":18},{"x":5,"y":19},{"x":5,"y":20},{"x":5,"y":21},{"x":6,"y":22},{"x":7,"y":23},{"x":8,"y":24},{"x":9,"y":25},{"x":10,"y":26},{"x":11,"y":27},{"x":12,"y":28},{"x":13,"y":29},{"x":14,"y":30},{"x":15,"y":30},{"x":16,"y":30},{"x":17,"y":30},{"x":18,"y":30},{"x":19,"y":30},{"x":20,"y":30},{"x":21,"y":30},{"x":22,"y":31},{"x":23,"y":32},{"x":24,"y":32},{"x":25,"y":32},{"x":26,"y":32},{"x":27,"y":32},{"x":28,"y":32},{"x":29,"y":32},{"x":30,"y":32},{"x":31,"y":32},{"x":32,"y":32},{"x":33,"y":33},{"x":34,"y":34},{"x":35,"y":35},{"x":35,"y":36},{"x":35,"y":37},{"x":35,"y":38},{"x":34,"y":39},{"x":33,"y":40},{"x":32,"y":41},{"x":31,"y":41},{"x":30,"y":41},{"x":29,"y":41},{"x":28,"y":41},{"x":27,"y":41},{"x":26,"y":41},{"x":25,"y":41},{"x":24,"y":41},{"x":23,"y":40},{"x":22,"y":39},{"x":21,"y":39},{"x":20,"y":39},{"x":19,"y":39},{"x":18,"y":39},{"x":17,"y":39},{"x":16,"y":39},{"x":15,"y":39},{"x":14,"y":39},{"x":13,"y":39},{"x":12,"y":39},{"x":11,"y":39},{"x":10,"y":39},{"x":9,"y":39},{"x":8,"y":40},{"x":7,"y":41},{"x":6,"y":42},{"x":5,"y":43},{"x":4,"y":44},{"x":3,"y":45},{"x":3,"y":46},{"x":3,"y":47},{"x":3,"y":48},{"x":4,"y":49},{"x":5,"y":50},{"x":6,"y":51},{"x":7,"y":51},{"x":8,"y":51},{"x":9,"y":51},{"x":10,"y":51},{"x":11,"y":51},{"x":12,"y":51},{"x":13,"y":51},{"x":14,"y":51},{"x":15,"y":51},{"x":16,"y":51},{"x":17,"y":50},{"x":18,"y":49},{"x":19,"y":49},{"x":20,"y":49},{"x":21,"y":49},{"x":22,"y":49},{"x":23,"y":49},{"x":24,"y":49},{"x":25,"y":49},{"x":26,"y":49},{"x":27,"y":50},{"x":28,"y":51},{"x":29,"y":51},{"x":30,"y":51},{"x":31,"y":51},{"x":32,"y":51},{"x":33,"y":51},{"x":34,"y":51},{"x":35,"y":51},{"x":36,"y":51},{"x":37,"y":51},{"x":38,"y":51},{"x":39,"y":51},{"x":40,"y":51},{"x":41,"y":50},{"x":42,"y":49},{"x":43,"y":48},{"x":44,"y":47},{"x":45,"y":46},{"x":46,"y":45},{"x":47,"y":44},{"x":48,"y":43},{"x":49,"y":42},{"x":50,"y":41},{"x":51,"y":40},{"x":52,"y":39},{"x":53,"y":39},{"x":54,"y":39},{"x":55,"y":39},{"x":56,"y":39},{"x":57,"y":39},{"x":58,"y":39},{"x":59,"y":40},{"x":60,"y":41},{"x":61,"y":42},{"x":62,"y":43},{"x":63,"y":44},{"x":64,"y":45},{"x":65,"y":46},{"x":66,"y":47},{"x":67,"y":48},{"x":68,"y":49},{"x":69,"y":50},{"x":70,"y":51},{"x":71,"y":51},{"x":72,"y":51},{"x":73,"y":51},{"x":74,"y":51},{"x":75,"y":51},{"x":76,"y":51},{"x":77,"y":51},{"x":78,"y":50},{"x":79,"y":49},{"x":80,"y":49},{"x":81,"y":49},{"x":82,"y":49},{"x":83,"y":49},{"x":84,"y":49},{"x":85,"y":48},{"x":86,"y":47},{"x":87,"y":46},{"x":87,"y":45},{"x":87,"y":44},{"x":87,"y":43},{"x":87,"y":42},{"x":86,"y":41},{"x":85,"y":40},{"x":84,"y":39},{"x":83,"y":39},{"x":82,"y":39},{"x":81,"y":39},{"x":80,"y":39},{"x":79,"y":39},{"x":78,"y":39},{"x":77,"y":39},{"x":76,"y":39},{"x":75,"y":39},{"x":74,"y":39},{"x":73,"y":39},{"x":72,"y":38},{"x":71,"y":37},{"x":70,"y":36},{"x":69,"y":35},{"x":68,"y":34},{"x":67,"y":33},{"x":66,"y":32},{"x":65,"y":31},{"x":64,"y":31},{"x":63,"y":31},{"x":62,"y":31},{"x":61,"y":31},{"x":60,"y":31},{"x":59,"y":31},{"x":58,"y":31},{"x":57,"y":30},{"x":56,"y":29},{"x":55,"y":28},{"x":55,"y":27},{"x":55,"y":26},{"x":55,"y":25},{"x":56,"y":24},{"x":57,"y":23},{"x":58,"y":22},{"x":59,"y":22},{"x":60,"y":22},{"x":61,"y":22},{"x":62,"y":22},{"x":63,"y":22},{"x":64,"y":22},{"x":65,"y":22},{"x":66,"y":22},{"x":67,"y":22},{"x":68,"y":22},{"x":69,"y":22},{"x":70,"y":23},{"x":71,"y":24},{"x":72,"y":25},{"x":73,"y":26},{"x":74,"y":27},{"x":75,"y":28},{"x":76,"y":29},{"x":77,"y":29},{"x":78,"y":29},{"x":79,"y":29},{"x":80,"y":29},{"x":81,"y":29},{"x":82,"y":29},{"x":83,"y":29},{"x":84,"y":28},{"x":85,"y":27},{"x":86,"y":26},{"x":87,"y":25},{"x":87,"y":24},{"x":87,"y":23},{"x":87,"y":22},{"x":87,"y":21},{"x":87,"y":20},{"x":86,"y":19},{"x":85,"y":18},{"x":84,"y":17},{"x":83,"y":16},{"x":83,"y":15},{"x":83,"y":14},{"x":84,"y":13},{"x":85,"y":12},{"x":86,"y":11},{"x":87,"y":10},{"x":87,"y":9},{"x":87,"y":8},{"x":87,"y":7},{"x":87,"y":6},{"x":86,"y":5},{"x":85,"y":4},{"x":84,"y":3},{"x":83,"y":3},{"x":82,"y":3},{"x":81,"y":3},{"x":80,"y":3},{"x":79,"y":3},{"x":78,"y":3},{"x":77,"y":3},{"x":76,"y":4},{"x":75,"y":5},{"x":74,"y":6},{"x":73,"y":7},{"x":72,"y":8},{"x":71,"y":9},{"x":70,"y":10},{"x":69,"y":11},{"x":68,"y":11},{"x":67,"y":11},{"x":66,"y":11},{"x":65,"y":11},{"x":64,"y":11},{"x":63,"y":12},{"x":62,"y":13},{"x":61,"y":13},{"x":60,"y":13},{"x":59,"y":13},{"x":58,"y":13},{"x":57,"y":13},{"x":56,"y":13},{"x":55,"y":13},{"x":54,"y":12},{"x":53,"y":11},{"x":52,"y":10},{"x":51,"y":9},{"x":50,"y":8},{"x":50,"y":7},{"x":50,"y":6},{"x":50,"y":5},{"x":50,"y":4},{"x":50,"y":3},{"x":50,"y":2},{"x":50,"y":1}],"cord":[{"x":27,"y":11},{"x":28,"y":11},{"x":29,"y":11},{"x":30,"y":11},{"x":31,"y":11},{"x":32,"y":11},{"x":33,"y":11},{"x":34,"y":11},{"x":35,"y":11},{"x":36,"y":10},{"x":36,"y":9},{"x":37,"y":9},{"x":38,"y":8},{"x":39,"y":8},{"x":40,"y":9},{"x":41,"y":10},{"x":42,"y":10},{"x":43,"y":10},{"x":44,"y":10},{"x":45,"y":10},{"x":46,"y":10},{"x":47,"y":10},{"x":48,"y":9},{"x":49,"y":8},{"x":50,"y":7},{"x":50,"y":6},{"x":50,"y":5},{"x":50,"y":4},{"x":50,"y":3},{"x":50,"y":2},{"x":50,"y":1}]}