{"seed":2,"members":[{"name":"Aila","animal":{"nature":{"sex":"cow","temper":"calm","coat":"umber","habits":{"spread":5,"curl":5,"reach":5,"forking":5,"palm":5},"born":-3},"bumps":[{"year":1,"week":0,"side":"left","kind":"wave","cause":"bough"},{"year":2,"week":1,"side":"left","kind":"wave","cause":"bough"}],"year":2,"left":{"habits":{"spread":5,"curl":5,"reach":5,"forking":5,"palm":5},"seed":14539,"quirks":[{"bump":{"year":1,"week":0,"side":"left","kind":"wave","cause":"bough"},"strength":90},{"bump":{"year":2,"week":1,"side":"left","kind":"wave","cause":"bough"},"strength":100}],"diary":[{"pasture":"birch","lick":"bare"},{"pasture":"birch","lick":"bare"}],"branches":[{"role":"beam","first_week":0,"growth":[27,21]},{"role":"brow","fork":{"parent":0,"at":10},"first_week":1,"growth":[6]}]},"right":{"habits":{"spread":5,"curl":5,"reach":5,"forking":5,"palm":5},"seed":44271,"quirks":[],"diary":[{"pasture":"birch","lick":"bare"},{"pasture":"birch","lick":"bare"}],"branches":[{"role":"beam","first_week":0,"growth":[28,21]},{"role":"brow","fork":{"parent":0,"at":10},"first_week":1,"growth":[7]}]}},"care":{"pasture":"birch","lick":"bare","companion":2},"is_home":true},{"name":"Biera","animal":{"nature":{"sex":"bull","temper":"calm","coat":"umber","habits":{"spread":5,"curl":5,"reach":5,"forking":5,"palm":5},"born":-8},"bumps":[],"year":1,"left":{"habits":{"spread":5,"curl":5,"reach":5,"forking":5,"palm":5},"seed":53097,"quirks":[],"diary":[{"pasture":"fell","lick":"bare"},{"pasture":"fell","lick":"bare"},{"pasture":"fell","lick":"bare"},{"pasture":"fell","lick":"bare"},{"pasture":"fell","lick":"bare"},{"pasture":"fell","lick":"bare"},{"pasture":"fell","lick":"bare"},{"pasture":"fell","lick":"bare"},{"pasture":"fell","lick":"bare"},{"pasture":"fell","lick":"bare"},{"pasture":"fell","lick":"bare"},{"pasture":"fell","lick":"bare"}],"branches":[{"role":"beam","first_week":0,"growth":[12,9,9,9,43,35,35,35,17,17,17,28]},{"role":"brow","fork":{"parent":0,"at":10},"first_week":1,"growth":[3,3,3,13]},{"role":"bez","fork":{"parent":0,"at":52},"first_week":5,"growth":[21,21,21,9,9,9]},{"role":"back","fork":{"parent":0,"at":167},"first_week":8,"growth":[4,4,4]},{"role":"point","fork":{"parent":2,"at":60},"first_week":8,"growth":[4,4,4,6]}]},"right":{"habits":{"spread":5,"curl":5,"reach":5,"forking":5,"palm":5},"seed":9436,"quirks":[],"diary":[{"pasture":"fell","lick":"bare"},{"pasture":"fell","lick":"bare"},{"pasture":"fell","lick":"bare"},{"pasture":"fell","lick":"bare"},{"pasture":"fell","lick":"bare"},{"pasture":"fell","lick":"bare"},{"pasture":"fell","lick":"bare"},{"pasture":"fell","lick":"bare"},{"pasture":"fell","lick":"bare"},{"pasture":"fell","lick":"bare"},{"pasture":"fell","lick":"bare"},{"pasture":"fell","lick":"bare"}],"branches":[{"role":"beam","first_week":0,"growth":[12,9,9,9,43,35,35,35,17,17,17,28]},{"role":"brow","fork":{"parent":0,"at":10},"first_week":1,"growth":[3,3,3,13]},{"role":"bez","fork":{"parent":0,"at":52},"first_week":5,"growth":[21,21,21,9,9,9]},{"role":"back","fork":{"parent":0,"at":167},"first_week":8,"growth":[4,4,4]},{"role":"point","fork":{"parent":2,"at":60},"first_week":8,"growth":[4,4,4,6]}]}},"care":{"pasture":"fell","lick":"bare"},"is_home":false},{"name":"Cuoika","animal":{"nature":{"sex":"bull","temper":"calm","coat":"umber","habits":{"spread":5,"curl":5,"reach":5,"forking":5,"palm":5},"born":-3},"bumps":[{"year":1,"week":1,"side":"right","kind":"burl","cause":"bough"}],"year":2,"left":{"habits":{"spread":5,"curl":5,"reach":5,"forking":5,"palm":5},"seed":4213,"quirks":[],"diary":[{"pasture":"birch","lick":"bare"},{"pasture":"birch","lick":"bare"}],"branches":[{"role":"beam","first_week":0,"growth":[84,65]},{"role":"brow","fork":{"parent":0,"at":10},"first_week":1,"growth":[19]},{"role":"bez","fork":{"parent":0,"at":52},"first_week":2,"growth":[]}]},"right":{"habits":{"spread":5,"curl":5,"reach":5,"forking":5,"palm":5},"seed":40312,"quirks":[{"bump":{"year":1,"week":1,"side":"right","kind":"burl","cause":"bough"},"strength":90}],"diary":[{"pasture":"birch","lick":"bare"},{"pasture":"birch","lick":"bare"}],"branches":[{"role":"beam","first_week":0,"growth":[85,66]},{"role":"brow","fork":{"parent":0,"at":10},"first_week":1,"growth":[19]},{"role":"bez","fork":{"parent":0,"at":52},"first_week":2,"growth":[]}]}},"care":{"pasture":"birch","lick":"bare","companion":0},"is_home":true},{"name":"Kuura","animal":{"nature":{"sex":"cow","temper":"calm","coat":"umber","habits":{"spread":4,"curl":6,"reach":6,"forking":5,"palm":6},"born":2,"parents":{"mother":0,"father":2}},"bumps":[{"year":2,"week":0,"side":"right","kind":"burl","cause":"bough"}],"year":2,"left":{"habits":{"spread":4,"curl":6,"reach":6,"forking":5,"palm":6},"seed":18406,"quirks":[],"diary":[{"pasture":"birch","lick":"bare"},{"pasture":"birch","lick":"bare"}],"branches":[{"role":"beam","first_week":0,"growth":[0,0]}]},"right":{"habits":{"spread":4,"curl":6,"reach":6,"forking":5,"palm":6},"seed":12646,"quirks":[{"bump":{"year":2,"week":0,"side":"right","kind":"burl","cause":"bough"},"strength":100}],"diary":[{"pasture":"birch","lick":"bare"},{"pasture":"birch","lick":"bare"}],"branches":[{"role":"beam","first_week":0,"growth":[0,0]}]}},"care":{"pasture":"birch","lick":"bare"},"is_home":true},{"name":"Loimu","animal":{"nature":{"sex":"bull","temper":"calm","coat":"slate","habits":{"spread":7,"curl":1,"reach":1,"forking":2,"palm":5},"born":-1},"bumps":[],"year":2,"left":{"habits":{"spread":7,"curl":1,"reach":1,"forking":2,"palm":5},"seed":43201,"quirks":[],"diary":[{"pasture":"fell","lick":"bare"},{"pasture":"fell","lick":"bare"}],"branches":[{"role":"beam","first_week":0,"growth":[26,18]},{"role":"brow","fork":{"parent":0,"at":10},"first_week":1,"growth":[8]}]},"right":{"habits":{"spread":7,"curl":1,"reach":1,"forking":2,"palm":5},"seed":57574,"quirks":[],"diary":[{"pasture":"fell","lick":"bare"},{"pasture":"fell","lick":"bare"}],"branches":[{"role":"beam","first_week":0,"growth":[26,18]},{"role":"brow","fork":{"parent":0,"at":10},"first_week":1,"growth":[8]}]}},"care":{"pasture":"fell","lick":"bare"},"is_home":true}],"year":2,"season":{"summer":2},"wall":{"sheds":[{"label":{"animal":0,"side":"left","year":1},"antler":{"habits":{"spread":5,"curl":5,"reach":5,"forking":5,"palm":5},"seed":14867,"quirks":[{"bump":{"year":1,"week":0,"side":"left","kind":"wave","cause":"bough"},"strength":100}],"diary":[{"pasture":"birch","lick":"bare"},{"pasture":"birch","lick":"bare"},{"pasture":"birch","lick":"bare"},{"pasture":"birch","lick":"bare"},{"pasture":"birch","lick":"bare"},{"pasture":"birch","lick":"bare"},{"pasture":"birch","lick":"bare"},{"pasture":"birch","lick":"bare"},{"pasture":"birch","lick":"bare"},{"pasture":"birch","lick":"bare"},{"pasture":"birch","lick":"bare"},{"pasture":"birch","lick":"bare"}],"branches":[{"role":"beam","first_week":0,"growth":[65,50,35,35,30,35,31,35,30,30,35,23]},{"role":"brow","fork":{"parent":0,"at":10},"first_week":1,"growth":[15,10,10,9]},{"role":"bez","fork":{"parent":0,"at":52},"first_week":2,"growth":[20,20,17,20,18,20]},{"role":"back","fork":{"parent":0,"at":167},"first_week":4,"growth":[7,7,7]},{"role":"point","fork":{"parent":1,"at":27},"first_week":4,"growth":[7,8,7,7]},{"role":"point","fork":{"parent":2,"at":60},"first_week":6,"growth":[7,8,7,7]},{"role":"crown","fork":{"parent":0,"at":282},"first_week":8,"growth":[18,18,20,13]},{"role":"crown","fork":{"parent":0,"at":397},"first_week":11,"growth":[14]},{"role":"point","fork":{"parent":6,"at":46},"first_week":11,"growth":[5]}]}},{"label":{"animal":0,"side":"right","year":1},"antler":{"habits":{"spread":5,"curl":5,"reach":5,"forking":5,"palm":5},"seed":33580,"quirks":[],"diary":[{"pasture":"birch","lick":"bare"},{"pasture":"birch","lick":"bare"},{"pasture":"birch","lick":"bare"},{"pasture":"birch","lick":"bare"},{"pasture":"birch","lick":"bare"},{"pasture":"birch","lick":"bare"},{"pasture":"birch","lick":"bare"},{"pasture":"birch","lick":"bare"},{"pasture":"birch","lick":"bare"},{"pasture":"birch","lick":"bare"},{"pasture":"birch","lick":"bare"},{"pasture":"birch","lick":"bare"}],"branches":[{"role":"beam","first_week":0,"growth":[65,50,35,35,30,35,31,35,30,30,35,23]},{"role":"brow","fork":{"parent":0,"at":10},"first_week":1,"growth":[15,10,10,9]},{"role":"bez","fork":{"parent":0,"at":52},"first_week":2,"growth":[20,20,17,20,18,20]},{"role":"back","fork":{"parent":0,"at":167},"first_week":4,"growth":[7,7,7]},{"role":"point","fork":{"parent":1,"at":27},"first_week":4,"growth":[7,8,7,7]},{"role":"point","fork":{"parent":2,"at":60},"first_week":6,"growth":[7,8,7,7]},{"role":"crown","fork":{"parent":0,"at":282},"first_week":8,"growth":[18,18,20,13]},{"role":"crown","fork":{"parent":0,"at":397},"first_week":11,"growth":[14]},{"role":"point","fork":{"parent":6,"at":46},"first_week":11,"growth":[5]}]}},{"label":{"animal":1,"side":"left","year":1},"antler":{"habits":{"spread":5,"curl":5,"reach":5,"forking":5,"palm":5},"seed":53097,"quirks":[],"diary":[{"pasture":"fell","lick":"bare"},{"pasture":"fell","lick":"bare"},{"pasture":"fell","lick":"bare"},{"pasture":"fell","lick":"bare"},{"pasture":"fell","lick":"bare"},{"pasture":"fell","lick":"bare"},{"pasture":"fell","lick":"bare"},{"pasture":"fell","lick":"bare"},{"pasture":"fell","lick":"bare"},{"pasture":"fell","lick":"bare"},{"pasture":"fell","lick":"bare"},{"pasture":"fell","lick":"bare"}],"branches":[{"role":"beam","first_week":0,"growth":[12,9,9,9,43,35,35,35,17,17,17,28]},{"role":"brow","fork":{"parent":0,"at":10},"first_week":1,"growth":[3,3,3,13]},{"role":"bez","fork":{"parent":0,"at":52},"first_week":5,"growth":[21,21,21,9,9,9]},{"role":"back","fork":{"parent":0,"at":167},"first_week":8,"growth":[4,4,4]},{"role":"point","fork":{"parent":2,"at":60},"first_week":8,"growth":[4,4,4,6]}]}},{"label":{"animal":1,"side":"right","year":1},"antler":{"habits":{"spread":5,"curl":5,"reach":5,"forking":5,"palm":5},"seed":9436,"quirks":[],"diary":[{"pasture":"fell","lick":"bare"},{"pasture":"fell","lick":"bare"},{"pasture":"fell","lick":"bare"},{"pasture":"fell","lick":"bare"},{"pasture":"fell","lick":"bare"},{"pasture":"fell","lick":"bare"},{"pasture":"fell","lick":"bare"},{"pasture":"fell","lick":"bare"},{"pasture":"fell","lick":"bare"},{"pasture":"fell","lick":"bare"},{"pasture":"fell","lick":"bare"},{"pasture":"fell","lick":"bare"}],"branches":[{"role":"beam","first_week":0,"growth":[12,9,9,9,43,35,35,35,17,17,17,28]},{"role":"brow","fork":{"parent":0,"at":10},"first_week":1,"growth":[3,3,3,13]},{"role":"bez","fork":{"parent":0,"at":52},"first_week":5,"growth":[21,21,21,9,9,9]},{"role":"back","fork":{"parent":0,"at":167},"first_week":8,"growth":[4,4,4]},{"role":"point","fork":{"parent":2,"at":60},"first_week":8,"growth":[4,4,4,6]}]}},{"label":{"animal":2,"side":"left","year":1},"antler":{"habits":{"spread":5,"curl":5,"reach":5,"forking":5,"palm":5},"seed":62341,"quirks":[],"diary":[{"pasture":"birch","lick":"bare"},{"pasture":"birch","lick":"bare"},{"pasture":"birch","lick":"bare"},{"pasture":"birch","lick":"bare"},{"pasture":"birch","lick":"bare"},{"pasture":"birch","lick":"bare"},{"pasture":"birch","lick":"bare"},{"pasture":"birch","lick":"bare"},{"pasture":"birch","lick":"bare"},{"pasture":"birch","lick":"bare"},{"pasture":"birch","lick":"bare"},{"pasture":"birch","lick":"bare"}],"branches":[{"role":"beam","first_week":0,"growth":[94,73,50,41,45,37,37,40,29,31,31,36]},{"role":"brow","fork":{"parent":0,"at":10},"first_week":1,"growth":[21,15,11,14]},{"role":"bez","fork":{"parent":0,"at":52},"first_week":2,"growth":[29,24,26,22,22,24]},{"role":"back","fork":{"parent":0,"at":167},"first_week":3,"growth":[9,10,8]},{"role":"point","fork":{"parent":1,"at":27},"first_week":3,"growth":[9,10,8,8]},{"role":"crown","fork":{"parent":0,"at":282},"first_week":5,"growth":[21,21,23,16,18,18]},{"role":"point","fork":{"parent":2,"at":60},"first_week":5,"growth":[9,8,9,6]},{"role":"point","fork":{"parent":2,"at":100},"first_week":6,"growth":[9,9,7,7]},{"role":"crown","fork":{"parent":0,"at":397},"first_week":8,"growth":[16,18,18,21]},{"role":"point","fork":{"parent":5,"at":46},"first_week":8,"growth":[7,7,7,8]},{"role":"point","fork":{"parent":5,"at":92},"first_week":10,"growth":[7,8]},{"role":"point","fork":{"parent":8,"at":46},"first_week":11,"growth":[8]}]}},{"label":{"animal":2,"side":"right","year":1},"antler":{"habits":{"spread":5,"curl":5,"reach":5,"forking":5,"palm":5},"seed":40187,"quirks":[{"bump":{"year":1,"week":1,"side":"right","kind":"burl","cause":"bough"},"strength":100}],"diary":[{"pasture":"birch","lick":"bare"},{"pasture":"birch","lick":"bare"},{"pasture":"birch","lick":"bare"},{"pasture":"birch","lick":"bare"},{"pasture":"birch","lick":"bare"},{"pasture":"birch","lick":"bare"},{"pasture":"birch","lick":"bare"},{"pasture":"birch","lick":"bare"},{"pasture":"birch","lick":"bare"},{"pasture":"birch","lick":"bare"},{"pasture":"birch","lick":"bare"},{"pasture":"birch","lick":"bare"}],"branches":[{"role":"beam","first_week":0,"growth":[95,73,51,41,46,38,38,41,29,31,31,29]},{"role":"brow","fork":{"parent":0,"at":10},"first_week":1,"growth":[22,14,12,13]},{"role":"bez","fork":{"parent":0,"at":52},"first_week":2,"growth":[30,24,27,21,21,23]},{"role":"back","fork":{"parent":0,"at":167},"first_week":3,"growth":[9,10,8]},{"role":"point","fork":{"parent":1,"at":27},"first_week":3,"growth":[9,10,9,8]},{"role":"crown","fork":{"parent":0,"at":282},"first_week":5,"growth":[21,22,24,17,19,19]},{"role":"point","fork":{"parent":2,"at":60},"first_week":5,"growth":[9,8,9,6]},{"role":"point","fork":{"parent":2,"at":100},"first_week":6,"growth":[9,9,6,6]},{"role":"crown","fork":{"parent":0,"at":397},"first_week":8,"growth":[17,19,18,17]},{"role":"point","fork":{"parent":5,"at":46},"first_week":8,"growth":[7,7,7,6]},{"role":"point","fork":{"parent":5,"at":92},"first_week":10,"growth":[7,6]},{"role":"crown","fork":{"parent":0,"at":512},"first_week":11,"growth":[17]},{"role":"point","fork":{"parent":8,"at":46},"first_week":11,"growth":[7]}]}}]}}
