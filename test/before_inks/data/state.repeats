ά‘ηρ¬·1ό“Oα|a;(XΈέΖ‰‚I•Ò>	'±ξ