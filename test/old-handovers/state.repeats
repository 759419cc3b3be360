ðÉ3Ã‘iC“¨qž5L©$(>–¿V L§*”gõ³(h