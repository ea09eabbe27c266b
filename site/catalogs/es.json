{
  "deps/extra/data_table/data_table.Say.table_search: Search": "Buscar",
  "deps/extra/data_table/data_table.Say.table_filter: Filter by {column}": "Filtrar por {column}",
  "deps/extra/data_table/data_table.Say.table_filter_in_use: Filter by {column} ({count, number})": "Filtrar por {column} ({count, number})",
  "deps/extra/data_table/data_table.Say.table_yes: Yes": "Sí",
  "deps/extra/data_table/data_table.Say.table_no: No": "No",
  "deps/extra/data_table/data_table.Say.table_number: {n, number}": "{n, number}",
  "deps/extra/data_table/data_table.Say.table_reset: Reset": "Restablecer",
  "deps/extra/data_table/data_table.Say.table_columns: Columns": "Columnas",
  "deps/extra/data_table/data_table.Say.table_resize: Resize {column}": "Cambiar el ancho de {column}",
  "deps/extra/data_table/data_table.Say.table_sort: Sort by": "Ordenar por",
  "deps/extra/data_table/data_table.Say.table_unsorted: Default order": "Orden habitual",
  "deps/extra/data_table/data_table.Say.table_ascending: {column}, ascending": "{column}, ascendente",
  "deps/extra/data_table/data_table.Say.table_descending: {column}, descending": "{column}, descendente",
  "deps/extra/data_table/data_table.Say.table_sort_rank: {column}, sort {rank, number}": "{column}, criterio {rank, number}",
  "deps/extra/data_table/data_table.Say.table_blank: (blank)": "(vacío)",
  "deps/extra/data_table/data_table.Say.table_loading: Loading…": "Cargando…",
  "deps/extra/data_table/data_table.Say.table_no_rows: Nothing here yet": "Todavía no hay nada",
  "deps/extra/data_table/data_table.Say.table_no_matches: No results": "Sin resultados",
  "deps/extra/data_table/data_table.Say.table_no_matches_hint: Try other words, or fewer filters.": "Pruebe con otras palabras o menos filtros.",
  "deps/extra/data_table/data_table.Say.table_clear_filters: Clear filters": "Quitar filtros",
  "deps/extra/data_table/data_table.Say.table_select_row: Select {row}": "Seleccionar {row}",
  "deps/extra/data_table/data_table.Say.table_select_page: Select all rows shown": "Seleccionar las filas visibles",
  "deps/extra/data_table/data_table.Say.table_select_all: Select all {total, number}": "Seleccionar las {total, number}",
  "deps/extra/data_table/data_table.Say.table_selected: {count, number} of {total, number} selected": "{count, number} de {total, number} seleccionadas",
  "deps/extra/data_table/data_table.Say.table_clear_selection: Clear selection": "Quitar la selección",
  "deps/extra/data_table/data_table.Say.table_showing: {first, number}–{last, number} of {total, number}": "{first, number}–{last, number} de {total, number}",
  "deps/extra/data_table/data_table.Say.table_page_size: Rows per page": "Filas por página",
  "deps/extra/data_table/pagination.Say.pagination_pages: Pages": "Páginas",
  "deps/extra/data_table/pagination.Say.pagination_page: Page {page, number}": "Página {page, number}",
  "deps/extra/data_table/pagination.Say.pagination_number: {page, number}": "{page, number}",
  "deps/extra/data_table/pagination.Say.pagination_previous: Previous page": "Anterior",
  "deps/extra/data_table/pagination.Say.pagination_next: Next page": "Siguiente",
  "site/src/app.Say.title: Long Division Step Coach": "Divisiones paso a paso",
  "site/src/app.Say.pupils: Pupils": "Estudiantes",
  "site/src/app.Say.teacher: Teacher": "Docente",
  "site/src/home.Say.headline: Long division, one step at a time": "La división larga, paso a paso",
  "site/src/home.Say.promise: Write each step as you do in your notebook. I’ll mark it, and make your next problem out of whatever trips you up.": "Escribe cada paso como en tu cuaderno. Yo lo reviso, y preparo tu siguiente división con lo que más te cuesta.",
  "site/src/home.Say.who: Who’s practicing?": "¿Quién va a practicar?",
  "site/src/home.Say.solved: {count, plural, =0 {Just starting} one {# problem solved} other {# problems solved}}": "{count, plural, =0 {Recién empieza} one {# división resuelta} other {# divisiones resueltas}}",
  "site/src/home.Say.new_name: New here? Write your name": "¿Es tu primera vez? Escribe tu nombre",
  "site/src/home.Say.level: Where to start": "Dónde empezar",
  "site/src/names.Say.level: {level, select, valley {Valley} hillside {Hillside} highland {Highland} other {Summit}}": "{level, select, valley {Valle} hillside {Ladera} highland {Puna} other {Cumbre}}",
  "site/src/home.Say.start: Start dividing": "¡A dividir!",
  "site/src/home.Say.blank: Write your name first.": "Primero escribe tu nombre.",
  "site/src/home.Say.too_long: That name is too long. Use up to 30 letters.": "Ese nombre es muy largo. Usa hasta 30 letras.",
  "site/src/home.Say.taken: That name is here already. Tap it if it’s yours, or add your surname.": "Ese nombre ya está aquí. Tócalo si es el tuyo, o agrega tu apellido.",
  "site/src/home.Say.made_up: Made-up child": "Estudiante de ejemplo",
  "site/src/home.Say.taken_by_sample: A made-up child in the sample class has that name. Add your surname.": "Alguien de la clase de ejemplo tiene ese nombre. Agrega tu apellido.",
  "site/src/names.Say.difficulty: {difficulty, select, trial_guess {Trial guesses} subtraction {Subtraction} zero {Zeros} large_remainder {Remainders} other {Products}}": "{difficulty, select, trial_guess {Tanteo} subtraction {Restas} zero {Ceros} large_remainder {Residuos} other {Productos}}",
  "site/src/names.Say.standing: {standing, select, unseen {Not met yet} steady {Steady} practicing {Practicing} other {Needs help}}": "{standing, select, unseen {Por ver} steady {Va bien} practicing {Practica} other {Pide ayuda}}",
  "site/src/parts/fit_picture.Say.picture: {groups, plural, one {# group} other {# groups}} of {divisor}, measured against {partial}": "{groups, plural, one {# grupo} other {# grupos}} de {divisor}, frente a {partial}",
  "site/src/practice/boxes.Say.box: {part, select, digit {Quotient digit} product {Product} other {Remainder}}": "{part, select, digit {Cifra del cociente} product {Producto} other {Residuo}}",
  "site/src/practice/coach.Say.ask_digit: How many times does {divisor} fit in {partial}?": "¿Cuántas veces cabe {divisor} en {partial}?",
  "site/src/practice/coach.Say.ask_product: Multiply {digit} × {divisor}.": "Multiplica {digit} × {divisor}.",
  "site/src/practice/coach.Say.ask_remainder: Compare {product} with {partial}. Subtract only if {product} isn’t bigger.": "Compara {product} con {partial}. Resta solo si {product} no es mayor.",
  "site/src/practice/coach.Say.ask_after_zero: After a 0, you can go straight on.": "Después de un 0, puedes seguir sin restar.",
  "site/src/practice/coach.Say.ask_for_enter: Press Enter again to go on with just the 0.": "Presiona Enter otra vez para seguir solo con el 0.",
  "site/src/practice/coach.Say.ask_to_look: Look it over, then go on.": "Revísalo y sigue.",
  "site/src/practice/coach.Say.trying_is_free: If your digit doesn’t work, try another. That’s never a mistake.": "Si tu cifra no sirve, prueba otra. Eso nunca es un error.",
  "site/src/practice/coach.Say.tried: You’ve tried": "Ya probaste",
  "site/src/practice/coach.Say.too_high: {product} is more than {partial}, so it can’t be taken away. Try a smaller digit.": "{product} es más que {partial}, y no se puede restar. Prueba una cifra menor.",
  "site/src/practice/coach.Say.room_for_more: {divisor} still fits in the {remainder} that’s left. Try a bigger digit.": "{divisor} todavía cabe en los {remainder} que sobran. Prueba una cifra mayor.",
  "site/src/practice/coach.Say.skipped_zero: {divisor} doesn’t fit in {partial}. Write 0 in the quotient before you go on.": "{divisor} no cabe en {partial}. Pon 0 en el cociente antes de seguir.",
  "site/src/practice/coach.Say.add_back: Add it back: {product} + {remainder} makes {sum}, not {partial}. Subtract again.": "Comprueba sumando: {product} + {remainder} da {sum}, no {partial}. Resta otra vez.",
  "site/src/practice/coach.Say.wrong_product: {digit} × {divisor} isn’t {product}. Multiply again.": "{digit} × {divisor} no es {product}. Multiplica otra vez.",
  "site/src/practice/coach.Say.split_it: Work out {digit} × {tens} and {digit} × {units}, and add them.": "Calcula {digit} × {tens} y {digit} × {units}, y súmalos.",
  "site/src/practice/coach.Say.count_on: {fewer} × {divisor} is {product}. Add one more {divisor}.": "{fewer} × {divisor} es {product}. Súmale {divisor} más.",
  "site/src/practice/coach.Say.well_done: Well done, {name}!": "¡Muy bien, {name}!",
  "site/src/practice/coach.Say.stuck_with_it: You stuck with it, {name}!": "¡No te rendiste, {name}!",
  "site/src/practice/coach.Say.built: {reason, select, teacher {Your teacher put} own_slip {To give you practice, I put} other {I put}} {difficulty, select, trial_guess {a tricky guess} subtraction {a subtraction with borrowing} zero {a zero} large_remainder {a divisor that only just fits} other {a hard multiplication}} in step {step}.": "{reason, select, teacher {Tu profe puso} own_slip {Para que practiques, puse} other {Puse}} {difficulty, select, trial_guess {un tanteo engañoso} subtraction {una resta prestando} zero {un cero} large_remainder {un divisor que cabe justito} other {una multiplicación difícil}} en el paso {step}.",
  "site/src/practice/coach.Say.caught: You corrected {count, plural, one {# digit} other {# digits}} by yourself.": "Corregiste {count, plural, one {# cifra} other {# cifras}} por tu cuenta.",
  "site/src/practice/finished.Say.checks_out: It checks out": "Comprobado",
  "site/src/practice/finished.Say.smaller: And the remainder, {remainder}, is smaller than {divisor}.": "Y el residuo, {remainder}, es menor que {divisor}.",
  "site/src/practice/finished.Say.my_level: My level": "Mi nivel",
  "site/src/practice/finished.Say.next_problem: Next problem": "Siguiente división",
  "site/src/practice/keypad.Say.erase: Rub out": "Borrar",
  "site/src/practice/keypad.Say.try_another: Try another digit": "Probar otra cifra",
  "site/src/practice/keypad.Say.next_box: Next box": "Otra casilla",
  "site/src/practice/keypad.Say.bring_down: Bring down the {digit}": "Bajar el {digit}",
  "site/src/practice/keypad.Say.finish: Finish": "Terminar",
  "site/src/practice/keypad.Say.keys: You can type too. Enter goes on, Backspace rubs out, and Esc tries another digit.": "También puedes usar el teclado. Enter sigue, Retroceso borra y Esc prueba otra cifra.",
  "site/src/practice/practice.Say.tally: {count, plural, one {# problem solved} other {# problems solved}}": "{count, plural, one {# división resuelta} other {# divisiones resueltas}}",
  "site/src/teacher/devices.Say.how: Save the class on one device, and bring that file in on another. Each child’s work adds up, and nothing counts twice. A file is also your backup.": "Guarde la clase en un dispositivo, y traiga ese archivo a otro. El trabajo de cada estudiante se suma, y nada se cuenta dos veces. El archivo también le sirve de respaldo.",
  "site/src/teacher/devices.Say.limits: Two children with one name become one. A child who was removed here joins again from a file that has her.": "Dos estudiantes con el mismo nombre pasan a ser uno solo. Quien se quitó de aquí vuelve a entrar si está en el archivo.",
  "site/src/teacher/devices.Say.save: Save to a file": "Guardar en un archivo",
  "site/src/teacher/devices.Say.bring_in: Bring in a file": "Traer un archivo",
  "site/src/teacher/devices.Say.file_name: class-{moment}.json": "clase-{moment}.json",
  "site/src/teacher/devices.Say.saved: Saved as {name}.": "Se guardó como {name}.",
  "site/src/teacher/devices.Say.no_room: No file was saved, because this device can’t store the class just now. Free some space, and try again.": "No se guardó ningún archivo, porque este dispositivo no puede almacenar la clase ahora. Libere espacio e inténtelo de nuevo.",
  "site/src/teacher/devices.Say.question: Bring in this file?": "¿Traer este archivo?",
  "site/src/teacher/devices.Say.joining: {count, plural, one {{names} would join.} other {{names} would join.}}": "{count, plural, one {{names} entraría a la clase.} other {{names} entrarían a la clase.}}",
  "site/src/teacher/devices.Say.changing: {count, plural, one {The record of {names}} other {The records of {names}}} would change.": "{count, plural, one {Cambiaría el registro} other {Cambiarían los registros}} de {names}.",
  "site/src/teacher/devices.Say.layout: The layout and the writing direction would be the file’s.": "El formato y el sentido de escritura serían los del archivo.",
  "site/src/teacher/devices.Say.yes: Yes, bring it in": "Sí, traerlo",
  "site/src/teacher/devices.Say.no: No": "No",
  "site/src/teacher/devices.Say.brought_in: The file was brought in.": "Se trajo el archivo.",
  "site/src/teacher/devices.Say.nothing_new: Nothing new": "Nada nuevo",
  "site/src/teacher/devices.Say.unopened: That file couldn’t be opened. Nothing was changed.": "No se pudo abrir ese archivo. No se cambió nada.",
  "site/src/teacher/devices.Say.not_a_class: That file isn’t a class that was saved from this page. Nothing was changed.": "Ese archivo no es una clase guardada desde esta página. No se cambió nada.",
  "site/src/teacher/devices.Say.cut_short: That file is cut short or damaged. Save it again on the other device. Nothing was changed.": "Ese archivo está incompleto o dañado. Guárdelo de nuevo en el otro dispositivo. No se cambió nada.",
  "site/src/teacher/devices.Say.breaks_a_rule: That file holds work that breaks a rule, so it can’t be trusted. Nothing was changed.": "Ese archivo tiene trabajo que no cumple las reglas, así que no es confiable. No se cambió nada.",
  "site/src/teacher/devices.Say.sample_is_here: Remove the sample class first, and then bring the file in.": "Primero quite la clase de ejemplo, y después traiga el archivo.",
  "site/src/teacher/handout.Say.give_to: Give it to": "Asignar a",
  "site/src/teacher/handout.Say.type_a_name: Type or pick a name": "Escriba o elija un nombre",
  "site/src/teacher/handout.Say.no_match: No pupil has that name.": "Nadie tiene ese nombre.",
  "site/src/teacher/handout.Say.give: Give {count, plural, one {# problem} other {# problems}} like this": "Asignar {count, plural, one {# división} other {# divisiones}} como esta",
  "site/src/teacher/handout.Say.waiting: {name} has {count} to do: {difficulty}, step {step}": "{name} tiene {count} por hacer: {difficulty}, paso {step}",
  "site/src/teacher/roster.Say.roster: The class": "La clase",
  "site/src/teacher/roster.Say.no_pupils: No one is here yet. Each child adds her own name on the first screen.": "Todavía no hay nadie. Cada estudiante escribe su nombre en la primera pantalla.",
  "site/src/teacher/roster.Say.name_column: Name": "Nombre",
  "site/src/teacher/roster.Say.level_column: Level": "Nivel",
  "site/src/teacher/roster.Say.solved_column: Solved": "Resueltas",
  "site/src/teacher/roster.Say.corrections_column: Own fixes": "Se corrigió",
  "site/src/teacher/roster.Say.corrections_note: Own fixes are the steps where a child corrected her own trial digit, in the problems that she solved.": "«Se corrigió» cuenta los pasos en que cambió su cifra de tanteo sin ayuda, en las divisiones que resolvió.",
  "site/src/teacher/roster.Say.level_of: Level of {name}": "Nivel de {name}",
  "site/src/teacher/roster.Say.remove: Remove": "Quitar",
  "site/src/teacher/roster.Say.remove_pupil: Remove {name}": "Quitar a {name}",
  "site/src/teacher/roster.Say.remove_warning: All of this child’s work will be erased.": "Se borrará todo su trabajo.",
  "site/src/teacher/roster.Say.keep: Keep": "Conservar",
  "site/src/teacher/settings.Say.which_layout: How does your class set out a division?": "¿Cómo escribe su clase una división?",
  "site/src/teacher/settings.Say.layout: {layout, select, corner {Quotient under the divisor} roof {Quotient on top} other {On one line}}": "{layout, select, corner {Cociente bajo el divisor} roof {Cociente arriba} other {En una línea}}",
  "site/src/teacher/settings.Say.which_direction: How do they write a product or a remainder?": "¿Cómo escriben un producto o un residuo?",
  "site/src/teacher/settings.Say.direction: {direction, select, from_left {From the left: 1, 3, 8 makes 138} other {From the units: 8, 3, 1 makes 138}}": "{direction, select, from_left {Desde la izquierda: 1, 3, 8 forma 138} other {Desde las unidades: 8, 3, 1 forma 138}}",
  "site/src/teacher/short_list.Say.nobody: Nobody needs you just now": "Por ahora nadie necesita ayuda",
  "site/src/teacher/short_list.Say.when_listed: A child shows up here after two slips of one kind. At each step, her first wrong try of a kind is a slip, her second is free, and each later one is another slip. The same numbers twice in a row are one try. A trial digit that she corrects herself never counts.": "Aquí aparece quien tiene dos errores del mismo tipo. En cada paso, el primer intento fallido de un tipo cuenta como error, el segundo no, y desde el tercero cuenta cada uno. Los mismos números dos veces seguidas son un solo intento. Una cifra de tanteo que corrige por su cuenta nunca se anota como error.",
  "site/src/teacher/short_list.Say.sample: Look around with a sample class": "Explorar con una clase de ejemplo",
  "site/src/teacher/short_list.Say.explained: I’ve explained it": "Ya lo expliqué",
  "site/src/teacher/short_list.Say.last_explained: Last explained: {topic}": "Última explicación: {topic}",
  "site/src/teacher/short_list.Say.missed_it: If a child missed it, put her back on the list.": "Si alguien no la escuchó, puede reponer su nombre en la lista.",
  "site/src/teacher/short_list.Say.put_back: Put back": "Reponer",
  "site/src/teacher/short_list.Say.put_back_pupil: Put back {name}": "Reponer a {name}",
  "site/src/teacher/short_list.Say.at_the_board: At the board": "En la pizarra",
  "site/src/teacher/short_list.Say.slips: {count, plural, one {# slip} other {# slips}}": "{count, plural, one {# error} other {# errores}}",
  "site/src/teacher/short_list.Say.place: {dividend} ÷ {divisor}, step {step}": "{dividend} ÷ {divisor}, paso {step}",
  "site/src/teacher/short_list.Say.topic: {difficulty, select, trial_guess {Testing a trial digit} subtraction {Subtracting and borrowing} zero {Zeros in the quotient} large_remainder {Remainders left too large} other {Multiplying by the divisor}}": "{difficulty, select, trial_guess {Comprobar la cifra de tanteo} subtraction {Restar y prestar} zero {Ceros en el cociente} large_remainder {Residuos demasiado grandes} other {Multiplicar por el divisor}}",
  "site/src/teacher/short_list.Say.on_guesses: A first guess is only a guess. Multiply on the side, and compare before subtracting. If the product is the bigger number, go down by one.": "El primer tanteo es solo un tanteo. Multipliquen aparte y comparen antes de restar. Si el producto es mayor, prueben con uno menos.",
  "site/src/teacher/short_list.Say.on_subtraction: Lay out 52 − 46 with bundles of ten sticks, and untie one bundle. Then check a subtraction by adding it back.": "Armen 52 − 46 con atados de diez palitos, y desaten uno. Después comprueben una resta sumando.",
  "site/src/teacher/short_list.Say.on_zeros: Every digit that comes down earns a digit in the quotient. Share 612 potatoes among 6 families: does each get 12, or 102?": "Cada cifra que baja da una cifra en el cociente. Repartan 612 papas entre 6 familias: ¿a cada una le tocan 12 o 102?",
  "site/src/teacher/short_list.Say.on_remainders: Deal out 20 stones to 6 children, and stop at 2 each. Could everyone have one more? Compare each remainder with the divisor.": "Repartan 20 piedritas entre 6 niños, y paren cuando tengan 2 cada uno. ¿Alcanza para otra vuelta? Comparen cada residuo con el divisor.",
  "site/src/teacher/short_list.Say.on_products: Write the divisor’s table down the margin, by adding it again and again. Split a long divisor: 7 × 26 is 7 × 20 plus 7 × 6.": "Escriban al margen la tabla del divisor, sumándolo una y otra vez. Descompongan un divisor largo: 7 × 26 es 7 × 20 más 7 × 6.",
  "site/src/teacher/short_list.Say.guessed_high: Tried {digit}, and took {product} from {partial}.": "Probó con {digit}, y restó {product} de {partial}.",
  "site/src/teacher/short_list.Say.subtracted: Wrote {partial} − {product} = {remainder}.": "Escribió {partial} − {product} = {remainder}.",
  "site/src/teacher/short_list.Say.left_out_zero: Wrote no 0 when {divisor} didn’t fit in {partial}.": "No puso 0 cuando {divisor} no cabía en {partial}.",
  "site/src/teacher/short_list.Say.left_too_much: Left {remainder} over when dividing by {divisor}.": "Dejó {remainder} de residuo al dividir entre {divisor}.",
  "site/src/teacher/short_list.Say.multiplied: Wrote {digit} × {divisor} = {product}.": "Escribió {digit} × {divisor} = {product}.",
  "site/src/teacher/teacher.Say.heading: Teacher’s desk": "Mesa docente",
  "site/src/teacher/teacher.Say.section: {section, select, needs {Who needs what} workshop {Build problems} roster {Class} settings {Layout} other {Devices}}": "{section, select, needs {Quién necesita qué} workshop {Crear divisiones} roster {Clase} settings {Formato} other {Dispositivos}}",
  "site/src/teacher/teacher.Say.remove_sample: Remove the sample class": "Quitar la clase de ejemplo",
  "site/src/teacher/teacher.Say.sample_warning: The made-up children will go, along with any work that was done under their names.": "Se borrarán los estudiantes de ejemplo y todo lo que se haya hecho con sus nombres.",
  "site/src/teacher/worksheet.Say.worksheet: Worksheet": "Ficha de práctica",
  "site/src/teacher/worksheet.Say.name_line: Name:": "Nombre:",
  "site/src/teacher/worksheet.Say.answers: Answers, for the teacher to cut off": "Respuestas, para recortar antes de repartir",
  "site/src/teacher/worksheet.Say.answer: {quotient}, remainder {remainder}": "{quotient}, residuo {remainder}",
  "site/src/teacher/worksheet.Say.print: Print": "Imprimir",
  "site/src/teacher/worksheet.Say.close: Close": "Cerrar",
  "site/src/teacher/workshop.Say.which_difficulty: Difficulty": "Dificultad",
  "site/src/teacher/workshop.Say.which_level: Size of problem": "Tamaño de la división",
  "site/src/teacher/workshop.Say.which_step: At which step": "En qué paso",
  "site/src/teacher/workshop.Say.step: Step {number}": "Paso {number}",
  "site/src/teacher/workshop.Say.another: Build another": "Crear otra",
  "site/src/teacher/workshop.Say.estimate_overshoots: {front} ÷ {tens} suggests {estimate}, but {partial} ÷ {divisor} only gives {digit}.": "{front} ÷ {tens} sugiere {estimate}, pero {partial} ÷ {divisor} solo da {digit}.",
  "site/src/teacher/workshop.Say.one_short: {partial} is just one short of {next} × {divisor}, so the digit is only {digit}.": "A {partial} le falta uno para llegar a {next} × {divisor}, así que la cifra es solo {digit}.",
  "site/src/teacher/workshop.Say.borrows: {partial} − {product} needs borrowing.": "En {partial} − {product} hay que prestar.",
  "site/src/teacher/workshop.Say.does_not_fit: {divisor} doesn’t fit in {partial}, so the quotient needs a 0.": "{divisor} no cabe en {partial}, así que va un 0 al cociente.",
  "site/src/teacher/workshop.Say.just_fits: Stopping at {fewer} would leave {left}, where {divisor} only just fits again.": "Con {fewer} sobrarían {left}, donde {divisor} cabe justo una vez más.",
  "site/src/teacher/workshop.Say.hard_fact: The product needs {digit} × {units}, from the hard end of the times table.": "El producto pide {digit} × {units}, de la parte difícil de la tabla.",
  "document: Long Division Step Coach": "Divisiones paso a paso",
  "text: This page changed before you could answer “{text}”": "La página cambió antes de que respondieras «{text}»",
  "text: Your changes couldn't be saved on this device.": "No se pudieron guardar los cambios en este dispositivo.",
  "text: That wasn't saved, because this has changed since you opened it. Please check it and try again.": "No se guardó, porque cambió desde que lo abriste. Revísalo e inténtalo de nuevo.",
  "text: A change wasn't kept, because its item has been closed, replaced or removed.": "Un cambio no se guardó, porque su elemento se cerró, se reemplazó o se quitó.",
  "text: Dismiss": "Cerrar",
  "text: This isn't valid.": "Esto no es válido.",
  "text: This page has changed, and your text may not have been saved. You had typed: “{text}”": "La página cambió, y puede que tu texto no se haya guardado. Habías escrito: «{text}»",
  "text: Some of what you typed was missed while the form was busy. Please check the form before you send it.": "Se perdió parte de lo que escribiste. Revisa el formulario antes de enviarlo.",
  "text: The form was busy, so it didn't take what you typed: “{text}”": "El formulario estaba ocupado y no recibió lo que escribiste: «{text}»",
  "text: The form was busy, so your last press didn't count.": "El formulario estaba ocupado, y tu último toque no contó.",
  "text: This is required.": "Esto es obligatorio.",
  "text: Choose one of the options.": "Elige una de las opciones.",
  "text: Something went wrong.": "Algo salió mal.",
  "text: This page did not load fully.": "La página no terminó de cargar.",
  "text: Reload": "Recargar",
  "text: (what you haven't saved will be lost)": "(se perderá lo que no hayas guardado)",
  "text: No matches": "Sin coincidencias",
  "text: Editing": "Editando",
  "text: Remove": "Quitar",
  "text: Removed": "Se quitó",
  "text: Added": "Se agregó",
  "text: Suggestions": "Sugerencias",
  "text: Cancel": "Cancelar",
  "text: OK": "Aceptar",
  "text: This browser is too old for this page, so parts of it may not work.": "Este navegador es muy antiguo, y puede que partes de la página no funcionen.",
  "site/src/home.Say.how_to_write: Write a digit, multiply and subtract, right on the squares.": "Escribe una cifra, multiplica y resta, sobre los cuadritos.",
  "site/src/home.Say.how_to_try: Try as many digits as you like. Fixing your own guess is never a mistake.": "Prueba todas las cifras que quieras. Corregir tu tanteo nunca es un error.",
  "site/src/home.Say.how_to_go_on: Bring down the next digit when you’re sure, and I’ll mark the step.": "Cuando el paso esté listo, baja la cifra siguiente y yo lo reviso.",
  "site/src/app.Say.unreadable: The class that was saved on this device couldn’t be read, so the page is starting afresh.": "No se pudo leer la clase guardada en este dispositivo, así que la página empieza de nuevo."
}
