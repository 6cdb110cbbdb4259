character.png 8 {"file":"-","width":130,"height":115,"rectangles":[{"x":57,"y":10,"width":17,"height":4,"solid":false},{"x":53,"y":14,"width":46,"height":20,"solid":false},{"x":49,"y":34,"width":34,"height":14,"solid":false},{"x":45,"y":48,"width":37,"height":36,"solid":false},{"x":31,"y":51,"width":14,"height":18,"solid":false},{"x":37,"y":84,"width":52,"height":11,"solid":false},{"x":33,"y":95,"width":20,"height":14,"solid":false},{"x":74,"y":95,"width":18,"height":14,"solid":false}],"pixels":{"solid":0,"blended":4152,"saved":10798}}
character.png 32 {"file":"-","width":130,"height":115,"rectangles":[{"x":57,"y":10,"width":17,"height":4,"solid":false},{"x":56,"y":14,"width":40,"height":1,"solid":false},{"x":53,"y":15,"width":3,"height":19,"solid":false},{"x":56,"y":15,"width":19,"height":19,"solid":true},{"x":75,"y":15,"width":3,"height":10,"solid":false},{"x":86,"y":15,"width":13,"height":5,"solid":false},{"x":79,"y":20,"width":20,"height":5,"solid":false},{"x":75,"y":25,"width":19,"height":4,"solid":false},{"x":75,"y":29,"width":8,"height":5,"solid":true},{"x":83,"y":29,"width":6,"height":5,"solid":false},{"x":49,"y":34,"width":4,"height":14,"solid":false},{"x":53,"y":34,"width":26,"height":14,"solid":true},{"x":79,"y":34,"width":4,"height":14,"solid":false},{"x":48,"y":48,"width":5,"height":32,"solid":false},{"x":53,"y":48,"width":24,"height":32,"solid":true},{"x":77,"y":48,"width":4,"height":21,"solid":true},{"x":81,"y":48,"width":1,"height":22,"solid":false},{"x":45,"y":49,"width":3,"height":14,"solid":false},{"x":40,"y":51,"width":5,"height":15,"solid":false},{"x":31,"y":55,"width":9,"height":14,"solid":false},{"x":77,"y":69,"width":4,"height":11,"solid":false},{"x":45,"y":80,"width":37,"height":4,"solid":false},{"x":41,"y":84,"width":20,"height":6,"solid":false},{"x":67,"y":84,"width":18,"height":5,"solid":false},{"x":70,"y":89,"width":19,"height":6,"solid":false},{"x":37,"y":90,"width":20,"height":5,"solid":false},{"x":33,"y":95,"width":4,"height":8,"solid":false},{"x":37,"y":95,"width":10,"height":8,"solid":true},{"x":47,"y":95,"width":6,"height":8,"solid":false},{"x":74,"y":95,"width":18,"height":8,"solid":false},{"x":34,"y":103,"width":13,"height":6,"solid":false},{"x":78,"y":103,"width":13,"height":6,"solid":false}],"pixels":{"solid":1697,"blended":1999,"saved":11254}}
glow.png 8 {"file":"-","width":125,"height":93,"rectangles":[{"x":34,"y":5,"width":58,"height":6,"solid":false},{"x":21,"y":11,"width":84,"height":8,"solid":false},{"x":12,"y":19,"width":102,"height":10,"solid":false},{"x":6,"y":29,"width":114,"height":36,"solid":false},{"x":12,"y":65,"width":102,"height":10,"solid":false},{"x":21,"y":75,"width":84,"height":8,"solid":false},{"x":34,"y":83,"width":58,"height":3,"solid":false},{"x":42,"y":86,"width":42,"height":3,"solid":false}],"pixels":{"solid":0,"blended":8136,"saved":3489}}
glow.png 32 {"file":"-","width":125,"height":93,"rectangles":[{"x":51,"y":5,"width":24,"height":1,"solid":false},{"x":46,"y":6,"width":34,"height":1,"solid":false},{"x":42,"y":7,"width":42,"height":1,"solid":false},{"x":39,"y":8,"width":48,"height":1,"solid":false},{"x":34,"y":9,"width":58,"height":2,"solid":false},{"x":32,"y":11,"width":62,"height":1,"solid":false},{"x":28,"y":12,"width":70,"height":2,"solid":false},{"x":25,"y":14,"width":76,"height":2,"solid":false},{"x":23,"y":16,"width":80,"height":1,"solid":false},{"x":21,"y":17,"width":84,"height":2,"solid":false},{"x":17,"y":19,"width":92,"height":3,"solid":false},{"x":15,"y":22,"width":96,"height":3,"solid":false},{"x":12,"y":25,"width":102,"height":4,"solid":false},{"x":10,"y":29,"width":106,"height":3,"solid":false},{"x":8,"y":32,"width":110,"height":5,"solid":false},{"x":7,"y":37,"width":112,"height":4,"solid":false},{"x":6,"y":41,"width":114,"height":12,"solid":false},{"x":7,"y":53,"width":112,"height":4,"solid":false},{"x":8,"y":57,"width":110,"height":5,"solid":false},{"x":10,"y":62,"width":106,"height":3,"solid":false},{"x":12,"y":65,"width":102,"height":4,"solid":false},{"x":15,"y":69,"width":96,"height":3,"solid":false},{"x":17,"y":72,"width":92,"height":3,"solid":false},{"x":21,"y":75,"width":84,"height":3,"solid":false},{"x":25,"y":78,"width":76,"height":2,"solid":false},{"x":28,"y":80,"width":70,"height":1,"solid":false},{"x":30,"y":81,"width":66,"height":2,"solid":false},{"x":34,"y":83,"width":58,"height":2,"solid":false},{"x":39,"y":85,"width":48,"height":1,"solid":false},{"x":42,"y":86,"width":42,"height":1,"solid":false},{"x":46,"y":87,"width":34,"height":1,"solid":false},{"x":51,"y":88,"width":24,"height":1,"solid":false}],"pixels":{"solid":0,"blended":7680,"saved":3945}}
item.png 8 {"file":"-","width":106,"height":88,"rectangles":[{"x":35,"y":8,"width":36,"height":6,"solid":false},{"x":28,"y":14,"width":50,"height":5,"solid":false},{"x":18,"y":19,"width":11,"height":48,"solid":false},{"x":29,"y":19,"width":48,"height":48,"solid":true},{"x":77,"y":19,"width":5,"height":48,"solid":false},{"x":82,"y":25,"width":6,"height":36,"solid":false},{"x":28,"y":67,"width":50,"height":5,"solid":false},{"x":35,"y":72,"width":36,"height":6,"solid":false}],"pixels":{"solid":2304,"blended":1916,"saved":5108}}
item.png 32 {"file":"-","width":106,"height":88,"rectangles":[{"x":49,"y":8,"width":8,"height":1,"solid":false},{"x":41,"y":9,"width":24,"height":2,"solid":false},{"x":35,"y":11,"width":6,"height":3,"solid":false},{"x":41,"y":11,"width":24,"height":3,"solid":true},{"x":65,"y":11,"width":6,"height":3,"solid":false},{"x":28,"y":14,"width":7,"height":5,"solid":false},{"x":35,"y":14,"width":36,"height":5,"solid":true},{"x":71,"y":14,"width":7,"height":5,"solid":false},{"x":25,"y":19,"width":4,"height":4,"solid":false},{"x":29,"y":19,"width":48,"height":48,"solid":true},{"x":77,"y":19,"width":5,"height":6,"solid":false},{"x":22,"y":23,"width":7,"height":5,"solid":false},{"x":77,"y":25,"width":5,"height":36,"solid":true},{"x":82,"y":25,"width":3,"height":6,"solid":false},{"x":20,"y":28,"width":2,"height":30,"solid":false},{"x":22,"y":28,"width":7,"height":30,"solid":true},{"x":82,"y":31,"width":3,"height":24,"solid":true},{"x":85,"y":31,"width":2,"height":24,"solid":false},{"x":18,"y":33,"width":2,"height":20,"solid":false},{"x":87,"y":39,"width":1,"height":8,"solid":false},{"x":82,"y":55,"width":3,"height":6,"solid":false},{"x":22,"y":58,"width":7,"height":5,"solid":false},{"x":77,"y":61,"width":5,"height":6,"solid":false},{"x":25,"y":63,"width":4,"height":4,"solid":false},{"x":28,"y":67,"width":7,"height":5,"solid":false},{"x":35,"y":67,"width":36,"height":5,"solid":true},{"x":71,"y":67,"width":7,"height":5,"solid":false},{"x":35,"y":72,"width":6,"height":3,"solid":false},{"x":41,"y":72,"width":24,"height":3,"solid":true},{"x":65,"y":72,"width":6,"height":3,"solid":false},{"x":41,"y":75,"width":24,"height":2,"solid":false},{"x":48,"y":77,"width":9,"height":1,"solid":false}],"pixels":{"solid":3270,"blended":679,"saved":5379}}
panel.png 8 {"file":"-","width":119,"height":98,"rectangles":[{"x":14,"y":7,"width":96,"height":4,"solid":false},{"x":9,"y":11,"width":5,"height":7,"solid":false},{"x":14,"y":11,"width":92,"height":77,"solid":true},{"x":106,"y":11,"width":11,"height":77,"solid":false},{"x":7,"y":18,"width":2,"height":63,"solid":false},{"x":9,"y":18,"width":5,"height":63,"solid":true},{"x":8,"y":81,"width":6,"height":7,"solid":false},{"x":10,"y":88,"width":105,"height":8,"solid":false}],"pixels":{"solid":7399,"blended":2274,"saved":1989}}
panel.png 32 {"file":"-","width":119,"height":98,"rectangles":[{"x":23,"y":7,"width":79,"height":1,"solid":false},{"x":18,"y":8,"width":84,"height":1,"solid":false},{"x":102,"y":8,"width":5,"height":1,"solid":false},{"x":14,"y":9,"width":4,"height":2,"solid":false},{"x":18,"y":9,"width":84,"height":2,"solid":true},{"x":102,"y":9,"width":8,"height":2,"solid":false},{"x":11,"y":11,"width":3,"height":3,"solid":false},{"x":14,"y":11,"width":92,"height":77,"solid":true},{"x":106,"y":11,"width":8,"height":4,"solid":false},{"x":9,"y":14,"width":2,"height":4,"solid":false},{"x":11,"y":14,"width":3,"height":4,"solid":true},{"x":106,"y":15,"width":4,"height":3,"solid":true},{"x":110,"y":15,"width":6,"height":3,"solid":false},{"x":8,"y":18,"width":1,"height":5,"solid":false},{"x":9,"y":18,"width":5,"height":63,"solid":true},{"x":106,"y":18,"width":5,"height":63,"solid":true},{"x":111,"y":18,"width":6,"height":63,"solid":false},{"x":7,"y":23,"width":2,"height":58,"solid":false},{"x":8,"y":81,"width":3,"height":4,"solid":false},{"x":11,"y":81,"width":3,"height":4,"solid":true},{"x":106,"y":81,"width":3,"height":4,"solid":true},{"x":109,"y":81,"width":8,"height":4,"solid":false},{"x":8,"y":85,"width":6,"height":3,"solid":false},{"x":106,"y":85,"width":10,"height":3,"solid":false},{"x":10,"y":88,"width":8,"height":3,"solid":false},{"x":18,"y":88,"width":84,"height":2,"solid":true},{"x":102,"y":88,"width":13,"height":2,"solid":false},{"x":18,"y":90,"width":95,"height":3,"solid":false},{"x":12,"y":91,"width":6,"height":2,"solid":false},{"x":15,"y":93,"width":3,"height":2,"solid":false},{"x":18,"y":93,"width":92,"height":2,"solid":false},{"x":19,"y":95,"width":87,"height":1,"solid":false}],"pixels":{"solid":8098,"blended":1474,"saved":2090}}
tree.png 8 {"file":"-","width":112,"height":84,"rectangles":[{"x":35,"y":7,"width":36,"height":52,"solid":false},{"x":71,"y":11,"width":18,"height":46,"solid":false},{"x":24,"y":12,"width":11,"height":38,"solid":false},{"x":17,"y":16,"width":7,"height":30,"solid":false},{"x":89,"y":19,"width":7,"height":28,"solid":false},{"x":96,"y":24,"width":7,"height":15,"solid":false},{"x":12,"y":25,"width":5,"height":19,"solid":false},{"x":49,"y":59,"width":10,"height":21,"solid":false}],"pixels":{"solid":0,"blended":3934,"saved":5474}}
tree.png 32 {"file":"-","width":112,"height":84,"rectangles":[{"x":60,"y":7,"width":5,"height":2,"solid":false},{"x":42,"y":8,"width":17,"height":23,"solid":false},{"x":59,"y":9,"width":12,"height":34,"solid":false},{"x":35,"y":11,"width":7,"height":46,"solid":false},{"x":71,"y":11,"width":11,"height":25,"solid":false},{"x":29,"y":12,"width":6,"height":36,"solid":false},{"x":82,"y":13,"width":7,"height":40,"solid":false},{"x":24,"y":15,"width":5,"height":35,"solid":false},{"x":17,"y":16,"width":7,"height":30,"solid":false},{"x":89,"y":19,"width":4,"height":28,"solid":false},{"x":93,"y":20,"width":3,"height":19,"solid":false},{"x":96,"y":24,"width":4,"height":15,"solid":false},{"x":14,"y":25,"width":3,"height":19,"solid":false},{"x":12,"y":31,"width":2,"height":6,"solid":false},{"x":42,"y":31,"width":11,"height":27,"solid":false},{"x":53,"y":31,"width":6,"height":27,"solid":true},{"x":100,"y":32,"width":3,"height":6,"solid":false},{"x":71,"y":36,"width":7,"height":21,"solid":false},{"x":78,"y":36,"width":4,"height":14,"solid":true},{"x":59,"y":43,"width":2,"height":13,"solid":false},{"x":61,"y":43,"width":6,"height":13,"solid":true},{"x":67,"y":43,"width":4,"height":13,"solid":false},{"x":78,"y":50,"width":4,"height":5,"solid":false},{"x":59,"y":56,"width":10,"height":2,"solid":false},{"x":45,"y":58,"width":17,"height":1,"solid":false},{"x":50,"y":59,"width":1,"height":10,"solid":false},{"x":51,"y":59,"width":6,"height":10,"solid":true},{"x":57,"y":59,"width":2,"height":10,"solid":false},{"x":49,"y":69,"width":1,"height":9,"solid":false},{"x":50,"y":69,"width":7,"height":8,"solid":true},{"x":57,"y":69,"width":1,"height":8,"solid":false},{"x":50,"y":77,"width":7,"height":3,"solid":false}],"pixels":{"solid":412,"blended":3250,"saved":5746}}
