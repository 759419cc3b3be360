ø‡Õ°ì¤^«€‰O9ƒ(è¿:"H¹úa@«˜\è»I6