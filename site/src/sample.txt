# Greetings
Narrator: Listen and repeat.
Ana: Buenos días.
Ana (slow): Buenos días.
Luis: Hola, ¿cómo estás?
Ana (warm): Muy bien, gracias.
Ana: Me llamo Ana. ¿Y tú?
Luis: Me llamo Luis.
Ana: Encantada de conocerte.
Ana: Hasta mañana.

# At the café
Narrator: Listen and repeat.
Ana: Buenos días.
Luis: ¿Qué le pongo?
Ana: Un café con leche, por favor.
Ana (slow): Un café con leche, por favor.
Luis: ¿Algo más?
Ana: Una tostada con tomate.
Luis (fast): Son cuatro con cincuenta.
Ana: ¿Puede repetir, por favor?
Luis: Son cuatro con cincuenta.
Ana: Muchas gracias.
Ana: Hasta mañana.

# One r or two
Narrator: Listen for the difference.
Ana (slow): pero | perro
Ana (slow): caro | carro
Luis: pero | perro
Narrator: Listen and repeat.
Ana (slow): perro
Ana: El perro es bonito, pero muy caro.

# Finding the way
Narrator: Listen and repeat.
Ana: Buenos días.
Ana: ¿Dónde está la estación de tren?
Luis (fast): Todo recto y a la derecha.
Ana: ¿Puede repetir, por favor?
Luis: Todo recto y a la derecha.
Ana: ¿Está muy lejos de aquí?
Ana: Muchas gracias
Narrator: Listen for the difference.
Ana (slow): cero | cerro

# Review
Narrator: Listen and repeat.
Luis: Hola, ¿cómo estás?
Ana (warm): Muy bien, gracias.
Ana: Un café con leche, por favor.
Ana: ¿Dónde está la estación de tren?
Ana (slow): pero | perro
Ana: Muchas gracias.
Ana: Hasta mañana.
