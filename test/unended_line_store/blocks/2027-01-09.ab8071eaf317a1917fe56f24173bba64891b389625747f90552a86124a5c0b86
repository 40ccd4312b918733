š¯¡Åy©¡ÃƒüÿnØÆ¼@!Bk