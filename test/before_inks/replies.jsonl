{"name":"cleo","path":"book/list","body":{},"reply":[{"sample":{"number":1,"name":"Copperplate","style":{"slant":"steep","weight":"fine","flourishes":"modest","ink":"black"}},"is_retired":false,"holder_count":2},{"sample":{"number":2,"name":"Foundational","style":{"slant":"upright","weight":"medium","flourishes":"plain","ink":"black"}},"is_retired":false,"holder_count":2},{"sample":{"number":3,"name":"Modern brush","style":{"slant":"gentle","weight":"bold","flourishes":"plain","ink":"navy"}},"is_retired":false,"holder_count":2},{"sample":{"number":4,"name":"Spencerian","style":{"slant":"steep","weight":"fine","flourishes":"lavish","ink":"gold"}},"is_retired":false,"holder_count":1},{"sample":{"number":5,"name":"Garden script","style":{"slant":"gentle","weight":"fine","flourishes":"modest","ink":"sage"}},"is_retired":false,"holder_count":1},{"sample":{"number":6,"name":"Chancery","style":{"slant":"gentle","weight":"medium","flourishes":"modest","ink":"walnut"}},"is_retired":false,"holder_count":2},{"sample":{"number":7,"name":"Engrosser's","style":{"slant":"steep","weight":"medium","flourishes":"lavish","ink":"burgundy"}},"is_retired":false,"holder_count":2},{"sample":{"number":8,"name":"Round hand","style":{"slant":"upright","weight":"bold","flourishes":"modest","ink":"navy"}},"is_retired":false,"holder_count":2},{"sample":{"number":9,"name":"Evening script","style":{"slant":"steep","weight":"fine","flourishes":"modest","ink":"navy"}},"is_retired":false,"holder_count":2},{"sample":{"number":10,"name":"Ledger hand","style":{"slant":"steep","weight":"medium","flourishes":"plain","ink":"walnut"}},"is_retired":true,"holder_count":0},{"sample":{"number":11,"name":"French ronde","style":{"slant":"upright","weight":"medium","flourishes":"lavish","ink":"gold"}},"is_retired":false,"holder_count":1},{"sample":{"number":12,"name":"Velvet brush","style":{"slant":"gentle","weight":"bold","flourishes":"modest","ink":"burgundy"}},"is_retired":false,"holder_count":1},{"sample":{"number":13,"name":"Monoline","style":{"slant":"upright","weight":"fine","flourishes":"plain","ink":"sage"}},"is_retired":false,"holder_count":1},{"sample":{"number":14,"name":"Gilded italic","style":{"slant":"gentle","weight":"medium","flourishes":"modest","ink":"gold"}},"is_retired":false,"holder_count":2},{"sample":{"number":15,"name":"Royal script","style":{"slant":"steep","weight":"bold","flourishes":"lavish","ink":"black"}},"is_retired":false,"holder_count":1},{"sample":{"number":16,"name":"Midnight italic","style":{"slant":"gentle","weight":"medium","flourishes":"modest","ink":"navy"}},"is_retired":false,"holder_count":1}]}
{"name":"cleo","path":"overview/list","body":{},"reply":[{"id":"066495d6b450b08e8e369f967aa0630f","details":{"first":{"name":"ann","email":"ann@example.com"},"second":{"name":"ben","email":"ben@example.com"}},"handed_count":8,"first_to_mark":3,"second_to_mark":2,"both_like":[{"number":6,"name":"Chancery","style":{"slant":"gentle","weight":"medium","flourishes":"modest","ink":"walnut"}}]},{"id":"066495d6b70030218ee7b03e3d34a6e0","details":{"first":{"name":"cy","email":"cy@example.com"},"second":{"name":"di","email":"di@example.com"}},"handed_count":15,"first_to_mark":12,"second_to_mark":12,"both_like":[{"number":5,"name":"Garden script","style":{"slant":"gentle","weight":"fine","flourishes":"modest","ink":"sage"}}],"chosen":{"number":5,"name":"Garden script","style":{"slant":"gentle","weight":"fine","flourishes":"modest","ink":"sage"}}}]}
{"name":"cleo","path":"overview/report","body":{"id":"066495d6b450b08e8e369f967aa0630f"},"reply":{"id":"066495d6b450b08e8e369f967aa0630f","details":{"first":{"name":"ann","email":"ann@example.com"},"second":{"name":"ben","email":"ben@example.com"}},"handed":[{"sample":{"number":1,"name":"Copperplate","style":{"slant":"steep","weight":"fine","flourishes":"modest","ink":"black"}},"first":"yes","second":"no","both_like":false},{"sample":{"number":2,"name":"Foundational","style":{"slant":"upright","weight":"medium","flourishes":"plain","ink":"black"}},"second":"yes","both_like":false},{"sample":{"number":3,"name":"Modern brush","style":{"slant":"gentle","weight":"bold","flourishes":"plain","ink":"navy"}},"first":"no","second":"yes","both_like":false},{"sample":{"number":6,"name":"Chancery","style":{"slant":"gentle","weight":"medium","flourishes":"modest","ink":"walnut"}},"first":"yes","second":"yes","both_like":true},{"sample":{"number":7,"name":"Engrosser's","style":{"slant":"steep","weight":"medium","flourishes":"lavish","ink":"burgundy"}},"both_like":false},{"sample":{"number":8,"name":"Round hand","style":{"slant":"upright","weight":"bold","flourishes":"modest","ink":"navy"}},"second":"no","both_like":false},{"sample":{"number":9,"name":"Evening script","style":{"slant":"steep","weight":"fine","flourishes":"modest","ink":"navy"}},"first":"yes","both_like":false},{"sample":{"number":14,"name":"Gilded italic","style":{"slant":"gentle","weight":"medium","flourishes":"modest","ink":"gold"}},"first":"no","second":"yes","both_like":false}],"first":{"cleared":[{"slant":"gentle"},{"slant":"steep"},{"weight":"fine"},{"weight":"medium"},{"flourishes":"modest"},{"ink":"black"},{"ink":"walnut"},{"ink":"navy"}],"dislikes":[{"ink":"gold"}],"in_doubt":[{"weight":"bold"},{"flourishes":"plain"}],"rejections":[{"number":3,"style":{"slant":"gentle","weight":"bold","flourishes":"plain","ink":"navy"},"reason":{"undecided":[{"weight":"bold"},{"flourishes":"plain"}]}},{"number":14,"style":{"slant":"gentle","weight":"medium","flourishes":"modest","ink":"gold"},"reason":{"blamed":{"ink":"gold"}}}]},"second":{"cleared":[{"slant":"upright"},{"slant":"gentle"},{"weight":"medium"},{"weight":"bold"},{"flourishes":"plain"},{"flourishes":"modest"},{"ink":"black"},{"ink":"walnut"},{"ink":"navy"},{"ink":"gold"}],"dislikes":[],"in_doubt":[{"slant":"steep"},{"weight":"fine"}],"rejections":[{"number":1,"style":{"slant":"steep","weight":"fine","flourishes":"modest","ink":"black"},"reason":{"undecided":[{"slant":"steep"},{"weight":"fine"}]}},{"number":8,"style":{"slant":"upright","weight":"bold","flourishes":"modest","ink":"navy"},"reason":"unexplained"}]},"shortlist":{"fitting":[{"sample":{"number":16,"name":"Midnight italic","style":{"slant":"gentle","weight":"medium","flourishes":"modest","ink":"navy"}},"outlook":{"in_doubt":[],"is_cleared_by_both":true,"clearances":8,"novelties":0}},{"sample":{"number":5,"name":"Garden script","style":{"slant":"gentle","weight":"fine","flourishes":"modest","ink":"sage"}},"outlook":{"in_doubt":[{"weight":"fine"}],"is_cleared_by_both":false,"clearances":5,"novelties":1}},{"sample":{"number":12,"name":"Velvet brush","style":{"slant":"gentle","weight":"bold","flourishes":"modest","ink":"burgundy"}},"outlook":{"in_doubt":[{"weight":"bold"}],"is_cleared_by_both":false,"clearances":5,"novelties":0}},{"sample":{"number":15,"name":"Royal script","style":{"slant":"steep","weight":"bold","flourishes":"lavish","ink":"black"}},"outlook":{"in_doubt":[{"slant":"steep"},{"weight":"bold"}],"is_cleared_by_both":false,"clearances":4,"novelties":0}},{"sample":{"number":13,"name":"Monoline","style":{"slant":"upright","weight":"fine","flourishes":"plain","ink":"sage"}},"outlook":{"in_doubt":[{"weight":"fine"},{"flourishes":"plain"}],"is_cleared_by_both":false,"clearances":3,"novelties":1}}],"ruled_out":[{"number":4,"name":"Spencerian","style":{"slant":"steep","weight":"fine","flourishes":"lavish","ink":"gold"}},{"number":11,"name":"French ronde","style":{"slant":"upright","weight":"medium","flourishes":"lavish","ink":"gold"}}],"next":{"sample":{"number":16,"name":"Midnight italic","style":{"slant":"gentle","weight":"medium","flourishes":"modest","ink":"navy"}},"outlook":{"in_doubt":[],"is_cleared_by_both":true,"clearances":8,"novelties":0}}},"free_number":17}}
{"name":"cleo","path":"overview/report","body":{"id":"066495d6b70030218ee7b03e3d34a6e0"},"reply":{"id":"066495d6b70030218ee7b03e3d34a6e0","details":{"first":{"name":"cy","email":"cy@example.com"},"second":{"name":"di","email":"di@example.com"}},"handed":[{"sample":{"number":1,"name":"Copperplate","style":{"slant":"steep","weight":"fine","flourishes":"modest","ink":"black"}},"both_like":false},{"sample":{"number":2,"name":"Foundational","style":{"slant":"upright","weight":"medium","flourishes":"plain","ink":"black"}},"both_like":false},{"sample":{"number":3,"name":"Modern brush","style":{"slant":"gentle","weight":"bold","flourishes":"plain","ink":"navy"}},"both_like":false},{"sample":{"number":4,"name":"Spencerian","style":{"slant":"steep","weight":"fine","flourishes":"lavish","ink":"gold"}},"first":"yes","both_like":false},{"sample":{"number":5,"name":"Garden script","style":{"slant":"gentle","weight":"fine","flourishes":"modest","ink":"sage"}},"first":"yes","second":"yes","both_like":true},{"sample":{"number":6,"name":"Chancery","style":{"slant":"gentle","weight":"medium","flourishes":"modest","ink":"walnut"}},"second":"yes","both_like":false},{"sample":{"number":7,"name":"Engrosser's","style":{"slant":"steep","weight":"medium","flourishes":"lavish","ink":"burgundy"}},"both_like":false},{"sample":{"number":8,"name":"Round hand","style":{"slant":"upright","weight":"bold","flourishes":"modest","ink":"navy"}},"both_like":false},{"sample":{"number":9,"name":"Evening script","style":{"slant":"steep","weight":"fine","flourishes":"modest","ink":"navy"}},"both_like":false},{"sample":{"number":11,"name":"French ronde","style":{"slant":"upright","weight":"medium","flourishes":"lavish","ink":"gold"}},"both_like":false},{"sample":{"number":12,"name":"Velvet brush","style":{"slant":"gentle","weight":"bold","flourishes":"modest","ink":"burgundy"}},"both_like":false},{"sample":{"number":13,"name":"Monoline","style":{"slant":"upright","weight":"fine","flourishes":"plain","ink":"sage"}},"first":"no","both_like":false},{"sample":{"number":14,"name":"Gilded italic","style":{"slant":"gentle","weight":"medium","flourishes":"modest","ink":"gold"}},"second":"no","both_like":false},{"sample":{"number":15,"name":"Royal script","style":{"slant":"steep","weight":"bold","flourishes":"lavish","ink":"black"}},"both_like":false},{"sample":{"number":16,"name":"Midnight italic","style":{"slant":"gentle","weight":"medium","flourishes":"modest","ink":"navy"}},"both_like":false}],"first":{"cleared":[{"slant":"gentle"},{"slant":"steep"},{"weight":"fine"},{"flourishes":"modest"},{"flourishes":"lavish"},{"ink":"sage"},{"ink":"gold"}],"dislikes":[],"in_doubt":[{"slant":"upright"},{"flourishes":"plain"}],"rejections":[{"number":13,"style":{"slant":"upright","weight":"fine","flourishes":"plain","ink":"sage"},"reason":{"undecided":[{"slant":"upright"},{"flourishes":"plain"}]}}]},"second":{"cleared":[{"slant":"gentle"},{"weight":"fine"},{"weight":"medium"},{"flourishes":"modest"},{"ink":"walnut"},{"ink":"sage"}],"dislikes":[{"ink":"gold"}],"in_doubt":[],"rejections":[{"number":14,"style":{"slant":"gentle","weight":"medium","flourishes":"modest","ink":"gold"},"reason":{"blamed":{"ink":"gold"}}}]},"shortlist":{"fitting":[],"ruled_out":[]},"to_letter":{"slant":"gentle","weight":"fine","flourishes":"modest","ink":"walnut"},"free_number":17,"chosen":{"number":5,"name":"Garden script","style":{"slant":"gentle","weight":"fine","flourishes":"modest","ink":"sage"}}}}
{"name":"ann","path":"review/mine","body":{},"reply":[{"id":"066495d6b450b08e8e369f967aa0630f","partner":"ben","calligrapher":"Admin","cards":[{"sample":{"number":1,"name":"Copperplate","style":{"slant":"steep","weight":"fine","flourishes":"modest","ink":"black"}},"verdict":"yes","both_like":false},{"sample":{"number":2,"name":"Foundational","style":{"slant":"upright","weight":"medium","flourishes":"plain","ink":"black"}},"both_like":false},{"sample":{"number":3,"name":"Modern brush","style":{"slant":"gentle","weight":"bold","flourishes":"plain","ink":"navy"}},"verdict":"no","both_like":false},{"sample":{"number":6,"name":"Chancery","style":{"slant":"gentle","weight":"medium","flourishes":"modest","ink":"walnut"}},"verdict":"yes","both_like":true},{"sample":{"number":7,"name":"Engrosser's","style":{"slant":"steep","weight":"medium","flourishes":"lavish","ink":"burgundy"}},"both_like":false},{"sample":{"number":8,"name":"Round hand","style":{"slant":"upright","weight":"bold","flourishes":"modest","ink":"navy"}},"both_like":false},{"sample":{"number":9,"name":"Evening script","style":{"slant":"steep","weight":"fine","flourishes":"modest","ink":"navy"}},"verdict":"yes","both_like":false},{"sample":{"number":14,"name":"Gilded italic","style":{"slant":"gentle","weight":"medium","flourishes":"modest","ink":"gold"}},"verdict":"no","both_like":false}],"taste":{"cleared":[{"slant":"gentle"},{"slant":"steep"},{"weight":"fine"},{"weight":"medium"},{"flourishes":"modest"},{"ink":"black"},{"ink":"walnut"},{"ink":"navy"}],"dislikes":[{"ink":"gold"}],"in_doubt":[{"weight":"bold"},{"flourishes":"plain"}],"rejections":[{"number":3,"style":{"slant":"gentle","weight":"bold","flourishes":"plain","ink":"navy"},"reason":{"undecided":[{"weight":"bold"},{"flourishes":"plain"}]}},{"number":14,"style":{"slant":"gentle","weight":"medium","flourishes":"modest","ink":"gold"},"reason":{"blamed":{"ink":"gold"}}}]}}]}
{"name":"ben","path":"review/mine","body":{},"reply":[{"id":"066495d6b450b08e8e369f967aa0630f","partner":"ann","calligrapher":"Admin","cards":[{"sample":{"number":1,"name":"Copperplate","style":{"slant":"steep","weight":"fine","flourishes":"modest","ink":"black"}},"verdict":"no","both_like":false},{"sample":{"number":2,"name":"Foundational","style":{"slant":"upright","weight":"medium","flourishes":"plain","ink":"black"}},"verdict":"yes","both_like":false},{"sample":{"number":3,"name":"Modern brush","style":{"slant":"gentle","weight":"bold","flourishes":"plain","ink":"navy"}},"verdict":"yes","both_like":false},{"sample":{"number":6,"name":"Chancery","style":{"slant":"gentle","weight":"medium","flourishes":"modest","ink":"walnut"}},"verdict":"yes","both_like":true},{"sample":{"number":7,"name":"Engrosser's","style":{"slant":"steep","weight":"medium","flourishes":"lavish","ink":"burgundy"}},"both_like":false},{"sample":{"number":8,"name":"Round hand","style":{"slant":"upright","weight":"bold","flourishes":"modest","ink":"navy"}},"verdict":"no","both_like":false},{"sample":{"number":9,"name":"Evening script","style":{"slant":"steep","weight":"fine","flourishes":"modest","ink":"navy"}},"both_like":false},{"sample":{"number":14,"name":"Gilded italic","style":{"slant":"gentle","weight":"medium","flourishes":"modest","ink":"gold"}},"verdict":"yes","both_like":false}],"taste":{"cleared":[{"slant":"upright"},{"slant":"gentle"},{"weight":"medium"},{"weight":"bold"},{"flourishes":"plain"},{"flourishes":"modest"},{"ink":"black"},{"ink":"walnut"},{"ink":"navy"},{"ink":"gold"}],"dislikes":[],"in_doubt":[{"slant":"steep"},{"weight":"fine"}],"rejections":[{"number":1,"style":{"slant":"steep","weight":"fine","flourishes":"modest","ink":"black"},"reason":{"undecided":[{"slant":"steep"},{"weight":"fine"}]}},{"number":8,"style":{"slant":"upright","weight":"bold","flourishes":"modest","ink":"navy"},"reason":"unexplained"}]}}]}
{"name":"cy","path":"review/mine","body":{},"reply":[{"id":"066495d6b70030218ee7b03e3d34a6e0","partner":"di","calligrapher":"Admin","cards":[{"sample":{"number":1,"name":"Copperplate","style":{"slant":"steep","weight":"fine","flourishes":"modest","ink":"black"}},"both_like":false},{"sample":{"number":2,"name":"Foundational","style":{"slant":"upright","weight":"medium","flourishes":"plain","ink":"black"}},"both_like":false},{"sample":{"number":3,"name":"Modern brush","style":{"slant":"gentle","weight":"bold","flourishes":"plain","ink":"navy"}},"both_like":false},{"sample":{"number":4,"name":"Spencerian","style":{"slant":"steep","weight":"fine","flourishes":"lavish","ink":"gold"}},"verdict":"yes","both_like":false},{"sample":{"number":5,"name":"Garden script","style":{"slant":"gentle","weight":"fine","flourishes":"modest","ink":"sage"}},"verdict":"yes","both_like":true},{"sample":{"number":6,"name":"Chancery","style":{"slant":"gentle","weight":"medium","flourishes":"modest","ink":"walnut"}},"both_like":false},{"sample":{"number":7,"name":"Engrosser's","style":{"slant":"steep","weight":"medium","flourishes":"lavish","ink":"burgundy"}},"both_like":false},{"sample":{"number":8,"name":"Round hand","style":{"slant":"upright","weight":"bold","flourishes":"modest","ink":"navy"}},"both_like":false},{"sample":{"number":9,"name":"Evening script","style":{"slant":"steep","weight":"fine","flourishes":"modest","ink":"navy"}},"both_like":false},{"sample":{"number":11,"name":"French ronde","style":{"slant":"upright","weight":"medium","flourishes":"lavish","ink":"gold"}},"both_like":false},{"sample":{"number":12,"name":"Velvet brush","style":{"slant":"gentle","weight":"bold","flourishes":"modest","ink":"burgundy"}},"both_like":false},{"sample":{"number":13,"name":"Monoline","style":{"slant":"upright","weight":"fine","flourishes":"plain","ink":"sage"}},"verdict":"no","both_like":false},{"sample":{"number":14,"name":"Gilded italic","style":{"slant":"gentle","weight":"medium","flourishes":"modest","ink":"gold"}},"both_like":false},{"sample":{"number":15,"name":"Royal script","style":{"slant":"steep","weight":"bold","flourishes":"lavish","ink":"black"}},"both_like":false},{"sample":{"number":16,"name":"Midnight italic","style":{"slant":"gentle","weight":"medium","flourishes":"modest","ink":"navy"}},"both_like":false}],"taste":{"cleared":[{"slant":"gentle"},{"slant":"steep"},{"weight":"fine"},{"flourishes":"modest"},{"flourishes":"lavish"},{"ink":"sage"},{"ink":"gold"}],"dislikes":[],"in_doubt":[{"slant":"upright"},{"flourishes":"plain"}],"rejections":[{"number":13,"style":{"slant":"upright","weight":"fine","flourishes":"plain","ink":"sage"},"reason":{"undecided":[{"slant":"upright"},{"flourishes":"plain"}]}}]},"chosen":{"number":5,"name":"Garden script","style":{"slant":"gentle","weight":"fine","flourishes":"modest","ink":"sage"}}}]}
{"name":"di","path":"review/mine","body":{},"reply":[{"id":"066495d6b70030218ee7b03e3d34a6e0","partner":"cy","calligrapher":"Admin","cards":[{"sample":{"number":1,"name":"Copperplate","style":{"slant":"steep","weight":"fine","flourishes":"modest","ink":"black"}},"both_like":false},{"sample":{"number":2,"name":"Foundational","style":{"slant":"upright","weight":"medium","flourishes":"plain","ink":"black"}},"both_like":false},{"sample":{"number":3,"name":"Modern brush","style":{"slant":"gentle","weight":"bold","flourishes":"plain","ink":"navy"}},"both_like":false},{"sample":{"number":4,"name":"Spencerian","style":{"slant":"steep","weight":"fine","flourishes":"lavish","ink":"gold"}},"both_like":false},{"sample":{"number":5,"name":"Garden script","style":{"slant":"gentle","weight":"fine","flourishes":"modest","ink":"sage"}},"verdict":"yes","both_like":true},{"sample":{"number":6,"name":"Chancery","style":{"slant":"gentle","weight":"medium","flourishes":"modest","ink":"walnut"}},"verdict":"yes","both_like":false},{"sample":{"number":7,"name":"Engrosser's","style":{"slant":"steep","weight":"medium","flourishes":"lavish","ink":"burgundy"}},"both_like":false},{"sample":{"number":8,"name":"Round hand","style":{"slant":"upright","weight":"bold","flourishes":"modest","ink":"navy"}},"both_like":false},{"sample":{"number":9,"name":"Evening script","style":{"slant":"steep","weight":"fine","flourishes":"modest","ink":"navy"}},"both_like":false},{"sample":{"number":11,"name":"French ronde","style":{"slant":"upright","weight":"medium","flourishes":"lavish","ink":"gold"}},"both_like":false},{"sample":{"number":12,"name":"Velvet brush","style":{"slant":"gentle","weight":"bold","flourishes":"modest","ink":"burgundy"}},"both_like":false},{"sample":{"number":13,"name":"Monoline","style":{"slant":"upright","weight":"fine","flourishes":"plain","ink":"sage"}},"both_like":false},{"sample":{"number":14,"name":"Gilded italic","style":{"slant":"gentle","weight":"medium","flourishes":"modest","ink":"gold"}},"verdict":"no","both_like":false},{"sample":{"number":15,"name":"Royal script","style":{"slant":"steep","weight":"bold","flourishes":"lavish","ink":"black"}},"both_like":false},{"sample":{"number":16,"name":"Midnight italic","style":{"slant":"gentle","weight":"medium","flourishes":"modest","ink":"navy"}},"both_like":false}],"taste":{"cleared":[{"slant":"gentle"},{"weight":"fine"},{"weight":"medium"},{"flourishes":"modest"},{"ink":"walnut"},{"ink":"sage"}],"dislikes":[{"ink":"gold"}],"in_doubt":[],"rejections":[{"number":14,"style":{"slant":"gentle","weight":"medium","flourishes":"modest","ink":"gold"},"reason":{"blamed":{"ink":"gold"}}}]},"chosen":{"number":5,"name":"Garden script","style":{"slant":"gentle","weight":"fine","flourishes":"modest","ink":"sage"}}}]}
