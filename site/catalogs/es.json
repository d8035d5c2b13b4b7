{
  "deps/extra/data_table/data_table.Say.table_ascending: {column}, ascending": "{column}, ascendente",
  "deps/extra/data_table/data_table.Say.table_blank: (blank)": "(vacío)",
  "deps/extra/data_table/data_table.Say.table_clear_filters: Clear filters": "Quitar los filtros",
  "deps/extra/data_table/data_table.Say.table_clear_selection: Clear selection": "Desmarcar todo",
  "deps/extra/data_table/data_table.Say.table_columns: Columns": "Columnas",
  "deps/extra/data_table/data_table.Say.table_descending: {column}, descending": "{column}, descendente",
  "deps/extra/data_table/data_table.Say.table_filter: Filter by {column}": "Filtrar por {column}",
  "deps/extra/data_table/data_table.Say.table_filter_in_use: Filter by {column} ({count, number})": "Filtrar por {column} ({count, number})",
  "deps/extra/data_table/data_table.Say.table_loading: Loading…": "Cargando…",
  "deps/extra/data_table/data_table.Say.table_no: No": "No",
  "deps/extra/data_table/data_table.Say.table_no_matches: No results": "Sin resultados",
  "deps/extra/data_table/data_table.Say.table_no_matches_hint: Try other words, or fewer filters.": "Pruebe con otras palabras o con menos filtros.",
  "deps/extra/data_table/data_table.Say.table_no_rows: Nothing here yet": "Aún no hay nada",
  "deps/extra/data_table/data_table.Say.table_number: {n, number}": "{n, number}",
  "deps/extra/data_table/data_table.Say.table_page_size: Rows per page": "Filas por página",
  "deps/extra/data_table/data_table.Say.table_reset: Reset": "Restablecer",
  "deps/extra/data_table/data_table.Say.table_resize: Resize {column}": "Cambiar el ancho de {column}",
  "deps/extra/data_table/data_table.Say.table_search: Search": "Buscar",
  "deps/extra/data_table/data_table.Say.table_select_all: Select all {total, number}": "Marcar las {total, number}",
  "deps/extra/data_table/data_table.Say.table_select_page: Select all rows shown": "Marcar todas las filas visibles",
  "deps/extra/data_table/data_table.Say.table_select_row: Select {row}": "Marcar {row}",
  "deps/extra/data_table/data_table.Say.table_selected: {count, number} of {total, number} selected": "Marcadas: {count, number} de {total, number}",
  "deps/extra/data_table/data_table.Say.table_showing: {first, number}–{last, number} of {total, number}": "{first, number}–{last, number} de {total, number}",
  "deps/extra/data_table/data_table.Say.table_sort: Sort by": "Ordenar por",
  "deps/extra/data_table/data_table.Say.table_sort_rank: {column}, sort {rank, number}": "{column}, orden {rank, number}",
  "deps/extra/data_table/data_table.Say.table_unsorted: Default order": "Orden habitual",
  "deps/extra/data_table/data_table.Say.table_yes: Yes": "Sí",
  "deps/extra/data_table/pagination.Say.pagination_next: Next page": "Página siguiente",
  "deps/extra/data_table/pagination.Say.pagination_number: {page, number}": "{page, number}",
  "deps/extra/data_table/pagination.Say.pagination_page: Page {page, number}": "Página {page, number}",
  "deps/extra/data_table/pagination.Say.pagination_pages: Pages": "Páginas",
  "deps/extra/data_table/pagination.Say.pagination_previous: Previous page": "Página anterior",
  "document: No Variety in One Field": "Ninguna en una sola chacra",
  "site/src/account_screen.Say.change: Change password": "Cambiar la contraseña",
  "site/src/account_screen.Say.changed: Your password has been changed.": "Se cambió su contraseña.",
  "site/src/account_screen.Say.new_password: New password": "Contraseña nueva",
  "site/src/account_screen.Say.old_password: Current password": "Contraseña actual",
  "site/src/account_screen.Say.title: Your account": "Su cuenta",
  "site/src/app.Say.home: Go to the first page": "Ir al inicio",
  "site/src/asking.Say.ask: Ask {family} for seed": "Pedir semilla a {family}",
  "site/src/asking.Say.asked: You've asked {family}. Their answer will show under Seed.": "Ya le pidió a {family}. Verá su respuesta en Semilla.",
  "site/src/asking.Say.choice: {field}, in {zone} (room for {room, number})": "{field}, en {zone} (espacio para {room, number})",
  "site/src/asking.Say.field: For which field": "Para qué chacra",
  "site/src/asking.Say.plant_own: Plant our own seed": "Sembrar nuestra semilla",
  "site/src/asking.Say.planted: It's in your plan.": "Ya está en su plan.",
  "site/src/asking.Say.potatoes: {count, plural, one {# seed potato} other {# seed potatoes}}": "{count, plural, one {# papa semilla} other {# papas semilla}}",
  "site/src/asking.Say.unplaced_choice: {field}, with no zone yet (room for {room, number})": "{field}, aún sin zona (espacio para {room, number})",
  "site/src/asking.Say.up_to: Up to {count, number}.": "Hasta {count, number}.",
  "site/src/field_card.Say.coming: {count, number} on the way": "{count, number} en camino",
  "site/src/field_card.Say.from_harvest: Plant from our harvest": "Sembrar de nuestra cosecha",
  "site/src/field_card.Say.last_time: Last time it had {names}.": "La última vez tuvo {names}.",
  "site/src/field_card.Say.lost_here: Lost here this season": "Se perdió aquí esta campaña",
  "site/src/field_card.Say.not_planned: A new season has begun. This field counts for nothing until you plan it. If it's resting this year, leave it as it is.": "Empezó una nueva campaña. Esta chacra no cuenta hasta que la planifique. Si este año descansa, déjela así.",
  "site/src/field_card.Say.plant: Plant a variety": "Sembrar una variedad",
  "site/src/field_card.Say.room: {room, plural, =0 {Full} other {Room for # more}} · holds {capacity, number}": "{room, plural, =0 {Llena} one {Cabe # más} other {Caben # más}} · capacidad de {capacity, number}",
  "site/src/field_card.Say.same_again: Plant the same again": "Sembrar lo mismo",
  "site/src/field_card.Say.start_empty: Start empty": "Empezar de cero",
  "site/src/field_forms.Say.capacity: Room": "Espacio",
  "site/src/field_forms.Say.capacity_hint: How many seed potatoes the whole field takes.": "Cuántas papas semilla caben en toda la chacra.",
  "site/src/field_forms.Say.field_name: Name": "Nombre",
  "site/src/field_forms.Say.location: Where it is": "Dónde queda",
  "site/src/field_forms.Say.location_hint: This helps the coordinator choose its zone.": "Ayuda a quien coordina a elegir su zona.",
  "site/src/field_forms.Say.new_field: New field": "Chacra nueva",
  "site/src/field_forms.Say.plant_in: Plant in {field}": "Sembrar en {field}",
  "site/src/field_forms.Say.up_to: There's room for up to {count, number}.": "Hay espacio para {count, number} como máximo.",
  "site/src/field_menus.Say.all_lost: Report everything lost": "Avisar que se perdió todo",
  "site/src/field_menus.Say.change: Change {name}": "Cambiar {name}",
  "site/src/field_menus.Say.edit_field: Edit the field": "Editar la chacra",
  "site/src/field_menus.Say.one_lost: Report it lost": "Avisar que se perdió",
  "site/src/field_menus.Say.recount: Change the number": "Cambiar la cantidad",
  "site/src/field_menus.Say.remove_field: Remove the field": "Quitar la chacra",
  "site/src/field_menus.Say.unplant: Take it out of the plan": "Sacarla del plan",
  "site/src/field_questions.Say.ask_all_lost: Was everything in {field} lost?": "¿Se perdió todo en {field}?",
  "site/src/field_questions.Say.ask_emptying: Start {field} empty?": "¿Empezar de cero en {field}?",
  "site/src/field_questions.Say.ask_lost: Was {variety} lost in {field}?": "¿Se perdió {variety} en {field}?",
  "site/src/field_questions.Say.ask_removal: Remove {name}?": "¿Quitar {name}?",
  "site/src/field_questions.Say.erase: Erase the old plan": "Borrar el plan anterior",
  "site/src/field_questions.Say.remove: Remove": "Quitar",
  "site/src/field_questions.Say.report: Report the loss": "Registrar la pérdida",
  "site/src/field_questions.Say.will_be_lost: {count, plural, one {# variety} other {# varieties}} will leave the plan, and be listed as lost until planted here again.": "{count, plural, one {# variedad saldrá del plan y figurará como perdida hasta que se vuelva} other {# variedades saldrán del plan y figurarán como perdidas hasta que se vuelvan}} a sembrar aquí.",
  "site/src/field_questions.Say.will_go: {count, plural, one {# variety} other {# varieties}} will go from {field}. This can't be undone.": "{count, plural, one {Se quitará # variedad} other {Se quitarán # variedades}} de {field}. No se puede deshacer.",
  "site/src/field_questions.Say.would_expose: {count, plural, one {# variety} other {# varieties}} would no longer be protected.": "{count, plural, one {# variedad dejaría de estar protegida} other {# variedades dejarían de estar protegidas}}.",
  "site/src/field_questions.Say.would_lose: {count, plural, one {# variety} other {# varieties}} would then be in no field at all.": "{count, plural, one {# variedad ya no estaría} other {# variedades ya no estarían}} en ninguna chacra.",
  "site/src/fields_screen.Say.add_field: Add a field": "Agregar una chacra",
  "site/src/fields_screen.Say.lead: What your family plans to plant this season. Nobody else can change it.": "Lo que su familia piensa sembrar esta campaña. Nadie más puede cambiarlo.",
  "site/src/fields_screen.Say.no_fields: You have no fields yet. Add one, and then say what you'll plant in it.": "Aún no tiene chacras. Agregue una y diga qué va a sembrar en ella.",
  "site/src/fields_screen.Say.planted_by_others: In other families' plans": "En los planes de otras familias",
  "site/src/fields_screen.Say.title: Our fields": "Nuestras chacras",
  "site/src/fields_screen.Say.to_plant: Still to plant": "Falta sembrar",
  "site/src/fields_screen.Say.to_plant_lead: You harvested these last season, and haven't planted them yet.": "Las cosechó la campaña pasada, y aún no las ha sembrado.",
  "site/src/form_dialog.Say.cancel: Cancel": "Cancelar",
  "site/src/form_dialog.Say.save: Save": "Guardar",
  "site/src/harvest_form.Say.accept: Add them to the plan": "Agregarlas al plan",
  "site/src/harvest_form.Say.all_there: Everything from that field is already planted here.": "Todo lo de esa chacra ya está sembrado aquí.",
  "site/src/harvest_form.Say.count: Seed potatoes of {variety}": "Papas semilla de {variety}",
  "site/src/harvest_form.Say.old_plan_goes: {field} isn't planned yet. It will have only these, and its old plan will go.": "{field} aún no está planificada. Tendrá solo estas variedades, y su plan anterior se borrará.",
  "site/src/harvest_form.Say.room: {field} has room for {count, number}.": "En {field} hay espacio para {count, number}.",
  "site/src/harvest_form.Say.source: Last season's field": "Chacra de la campaña pasada",
  "site/src/harvest_form.Say.title: Plant {field} from our harvest": "Sembrar {field} con nuestra cosecha",
  "site/src/harvest_form.Say.too_many: {count, number} too many": "{count, number} de más",
  "site/src/harvest_form.Say.total: {count, number} ticked": "{count, plural, one {# papa marcada} other {# papas marcadas}}",
  "site/src/home_screen.Say.at_risk: At risk": "En riesgo",
  "site/src/home_screen.Say.at_risk_lead: One failed zone could take each of these from the whole community.": "Si falla su zona, toda la comunidad podría quedarse sin ellas.",
  "site/src/home_screen.Say.begin: How to begin": "Cómo empezar",
  "site/src/home_screen.Say.counted: {title} ({count, number})": "{title} ({count, number})",
  "site/src/home_screen.Say.lead: A native potato is protected only when it's planned in at least two different zones, however many families grow it.": "Una papa nativa solo está protegida si se va a sembrar en al menos dos zonas distintas, sin importar cuántas familias la cultiven.",
  "site/src/home_screen.Say.mark_lead: {mark, select, lost {A field has lost each of these, and no other field has it.} other {These were harvested last season, and are in no field's plan yet.}}": "{mark, select, lost {Cada una se perdió en una chacra, y no está en ninguna otra.} other {Se cosecharon la campaña pasada, y aún no están en el plan de ninguna chacra.}}",
  "site/src/home_screen.Say.more: See {count} more in the catalog": "Ver {count} más en el catálogo",
  "site/src/home_screen.Say.no_record_lead: You'll see how safe these were once this season has closed.": "Cuando se cierre esta campaña, verá qué tan seguras estuvieron.",
  "site/src/home_screen.Say.none_at_risk: Every planted variety is in at least two zones": "Cada variedad sembrada está en al menos dos zonas",
  "site/src/home_screen.Say.none_closed: No season has closed yet": "Aún no se ha cerrado ninguna campaña",
  "site/src/home_screen.Say.none_were_at_risk: When {season} closed, every planted variety was in at least two zones": "Al cierre de {season}, cada variedad sembrada estaba en al menos dos zonas",
  "site/src/home_screen.Say.nothing_planned: Nothing is planned for this season yet": "Aún no hay nada planificado para esta campaña",
  "site/src/home_screen.Say.nothing_was_planned: When {season} closed, nothing was planned": "Al cierre de {season}, no había nada planificado",
  "site/src/home_screen.Say.protected: Protected": "Protegidas",
  "site/src/home_screen.Say.protected_lead: These would live on if any one zone failed.": "Sobrevivirían aunque fallara cualquiera de las zonas.",
  "site/src/home_screen.Say.some_at_risk: {count, plural, one {# variety is} other {# varieties are}} one frost or blight away from being lost": "Una sola helada o rancha podría llevarse {count, plural, one {# variedad} other {cualquiera de estas # variedades}}",
  "site/src/home_screen.Say.some_were_at_risk: When {season} closed, {count, plural, one {# variety was} other {# varieties were}} one frost or blight away from being lost": "Al cierre de {season}, una sola helada o rancha podía llevarse {count, plural, one {# variedad} other {cualquiera de # variedades}}",
  "site/src/home_screen.Say.step_fields: Add your fields, and say what you'll plant in each.": "Agregue sus chacras y diga qué va a sembrar en cada una.",
  "site/src/home_screen.Say.step_varieties: Add the varieties that your family keeps.": "Agregue las variedades que conserva su familia.",
  "site/src/home_screen.Say.step_zones: A coordinator then groups the fields into zones, and this page shows what each could take.": "Luego, quien coordina agrupa las chacras en zonas, y esta página muestra qué se perdería con cada una.",
  "site/src/home_screen.Say.unplanted: Not planted": "Sin sembrar",
  "site/src/home_screen.Say.unplanted_lead: These are in no field's plan this season.": "No están en el plan de ninguna chacra esta campaña.",
  "site/src/home_screen.Say.was_at_risk_lead: When {season} closed, one failed zone could have taken each of these from the whole community.": "Al cierre de {season}, si fallaba su zona, toda la comunidad podía quedarse sin ellas.",
  "site/src/home_screen.Say.was_protected_lead: When {season} closed, these would have lived on if any one zone had failed.": "Al cierre de {season}, habrían sobrevivido aunque fallara cualquiera de las zonas.",
  "site/src/home_screen.Say.was_unplanted_lead: When {season} closed, these were in no field's plan.": "Al cierre de {season}, no estaban en el plan de ninguna chacra.",
  "site/src/labels.Say.mark: {mark, select, lost {Lost this season} other {Not replanted}}": "{mark, select, lost {Perdida esta campaña} other {Sin volver a sembrar}}",
  "site/src/labels.Say.no_record: No record yet": "Aún sin registro",
  "site/src/labels.Say.no_zone: No zone yet": "Aún sin zona",
  "site/src/labels.Say.standing: {standing, select, protected {Protected} one_zone {One zone only} unplaced {Zone unknown} other {Not planted}}": "{standing, select, protected {Protegida} one_zone {Una sola zona} unplaced {Zona sin definir} other {Sin sembrar}}",
  "site/src/labels.Say.threat: {threat, select, frost {Frost} blight {Blight} hail {Hail} drought {Drought} other {Weevils}}": "{threat, select, frost {Helada} blight {Rancha} hail {Granizo} drought {Sequía} other {Gorgojo}}",
  "site/src/lapsed.Say.accept: Clear the offers": "Borrar las ofertas",
  "site/src/lapsed.Say.again: Offer again": "Ofrecer de nuevo",
  "site/src/lapsed.Say.ask_clearing: Clear what you offered before?": "¿Borrar lo que ofreció antes?",
  "site/src/lapsed.Say.asked_stay: An offer can't be cleared until you've answered its requests.": "Una oferta no se puede borrar hasta que usted responda a sus pedidos.",
  "site/src/lapsed.Say.clear: Clear these": "Borrar estas",
  "site/src/lapsed.Say.last_number: {count, plural, one {# seed potato} other {# seed potatoes}}": "{count, plural, one {# papa semilla} other {# papas semilla}}",
  "site/src/lapsed.Say.lead: These lapsed when a season closed. Nobody can ask for one until you offer it again.": "Estas ofertas vencieron al cerrarse una campaña. Nadie puede pedir esa semilla hasta que usted la ofrezca de nuevo.",
  "site/src/lapsed.Say.title: Offered before": "Ofrecida antes",
  "site/src/lapsed.Say.will_go: {count, plural, one {# offer} other {# offers}} will go. This can't be undone.": "{count, plural, one {Se borrará # oferta} other {Se borrarán # ofertas}}. No se puede deshacer.",
  "site/src/layout.Say.app_name: No Variety in One Field": "Ninguna en una sola chacra",
  "site/src/missed.Say.harvested_by: No seed is free. Harvested by {families}.": "No hay semilla disponible. Está en la cosecha de {families}.",
  "site/src/missed.Say.lead: You lost these last season, and harvested none of them.": "Las perdió la campaña pasada, y no cosechó ninguna.",
  "site/src/missed.Say.no_field: To ask for seed, first plan a field that has room.": "Para pedir semilla, primero planifique una chacra que tenga espacio.",
  "site/src/missed.Say.nobody: No seed is free, and nobody harvested it.": "No hay semilla disponible, y nadie la cosechó.",
  "site/src/missed.Say.title: Seed to get back": "Semilla por recuperar",
  "site/src/mountain.Say.because: Fields in one zone suffer the same frost or blight, so a variety that grows only there can vanish in a night. Families here pass spare seed to fields in other zones, until every variety has a second home.": "Las chacras de una zona sufren la misma helada o rancha, y una variedad que solo crece allí puede perderse en una noche. Aquí las familias llevan la semilla que les sobra a chacras de otras zonas, hasta que cada variedad tenga un segundo hogar.",
  "site/src/mountain.Say.choose: Choose a zone to see what would be lost with it.": "Elija una zona para ver qué se perdería con ella.",
  "site/src/mountain.Say.fail_zone: {zone}: {count} only here": "{zone}: {count} solo aquí",
  "site/src/mountain.Say.hit: A frost hits here": "Aquí cae una helada",
  "site/src/mountain.Say.if_fails: If {zone} failed": "Si fallara {zone}",
  "site/src/mountain.Say.loss: {fields, plural, =0 {No field} one {# field} other {# fields}} would be hit, and {lost, plural, =0 {no variety} one {# variety} other {# varieties}} would vanish.": "{fields, plural, =0 {No se dañaría ninguna chacra} one {Se dañaría # chacra} other {Se dañarían # chacras}} y {lost, plural, =0 {no desaparecería ninguna variedad} one {desaparecería # variedad} other {desaparecerían # variedades}}.",
  "site/src/mountain.Say.private: Only the families can see who keeps which variety.": "Solo las familias pueden ver quién conserva cada variedad.",
  "site/src/mountain.Say.spared: The red potato lives on here": "Aquí sobrevive la papa roja",
  "site/src/mountain.Say.suggest: Find a second zone": "Buscar una segunda zona",
  "site/src/mountain.Say.surviving: {count, plural, one {# variety} other {# varieties}} from this zone would live on elsewhere.": "{count, plural, one {# variedad de esta zona sobreviviría} other {# variedades de esta zona sobrevivirían}} en otra.",
  "site/src/mountain.Say.why: Why two zones?": "¿Por qué dos zonas?",
  "site/src/offers.Say.asked: {count, number} asked for": "{count, plural, one {# pedida} other {# pedidas}}",
  "site/src/offers.Say.change: Change {name}": "Cambiar {name}",
  "site/src/offers.Say.new_offer: New offer": "Oferta nueva",
  "site/src/offers.Say.spare: {count, number} spare": "{count, number} de sobra",
  "site/src/offers.Say.spare_hint: Count only what's left after your own plans.": "Cuente solo lo que le queda después de su propia siembra.",
  "site/src/offers.Say.stop_offering: Stop offering it": "Dejar de ofrecerla",
  "site/src/people_screen.Say.actions: Actions": "Acciones",
  "site/src/people_screen.Say.admin_warning: An admin can demote or disable any other admin, including you.": "Quien administra puede quitar el rol o desactivar a cualquier otro administrador, incluso a usted.",
  "site/src/people_screen.Say.ask_disable: Disable {name}?": "¿Desactivar a {name}?",
  "site/src/people_screen.Say.ask_visitor: Make {name} a visitor?": "¿Pasar a {name} a visitante?",
  "site/src/people_screen.Say.change: Change {email}": "Cambiar {email}",
  "site/src/people_screen.Say.disable: Disable": "Desactivar",
  "site/src/people_screen.Say.disabled: Disabled": "Desactivada",
  "site/src/people_screen.Say.email: Email": "Correo",
  "site/src/people_screen.Say.enable: Enable": "Activar",
  "site/src/people_screen.Say.invitation_sent: The invitation is on its way.": "La invitación va en camino.",
  "site/src/people_screen.Say.invite: Invite": "Invitar",
  "site/src/people_screen.Say.invite_family: Invite a family": "Invitar a una familia",
  "site/src/people_screen.Say.invited: Invited": "Con invitación",
  "site/src/people_screen.Say.lead: Families can see who keeps each variety, so only let in people you know.": "Las familias pueden ver quién conserva cada variedad. Admita solo a gente que conozca.",
  "site/src/people_screen.Say.let_in: Let in": "Admitir",
  "site/src/people_screen.Say.make_visitor: Make them a visitor": "Pasar a visitante",
  "site/src/people_screen.Say.new_name: New name": "Nombre nuevo",
  "site/src/people_screen.Say.person: Name": "Nombre",
  "site/src/people_screen.Say.rename: Rename": "Cambiar el nombre",
  "site/src/people_screen.Say.rename_account: Rename {email}": "Cambiar el nombre de {email}",
  "site/src/people_screen.Say.requests_end: Their waiting requests for seed will end, and so will those that are waiting for them. Coming back reopens none.": "Terminarán sus pedidos de semilla pendientes, y también los que esperan su respuesta. Si vuelve, no se reabre ninguno.",
  "site/src/people_screen.Say.role: {role, select, visitor {Visitor} family {Family} coordinator {Coordinator} other {Admin}}": "{role, select, visitor {Visitante} family {Familia} coordinator {Coordinación} other {Administración}}",
  "site/src/people_screen.Say.role_column: Role": "Rol",
  "site/src/people_screen.Say.same_name: Same name": "Nombre repetido",
  "site/src/people_screen.Say.their_email: Their email": "Correo",
  "site/src/people_screen.Say.their_name: Their name": "Nombre",
  "site/src/people_screen.Say.their_role: Their role": "Rol",
  "site/src/people_screen.Say.title: People": "Personas",
  "site/src/people_screen.Say.withdraw: Withdraw the invitation": "Retirar la invitación",
  "site/src/pickers.Say.add_first: Not listed? Add it to the catalog first.": "¿No aparece? Agréguela primero al catálogo.",
  "site/src/pickers.Say.count: Seed potatoes": "Papas semilla",
  "site/src/pickers.Say.no_match: No variety has that name.": "Ninguna variedad tiene ese nombre.",
  "site/src/pickers.Say.variety: Variety": "Variedad",
  "site/src/placing.Say.empty: No family has added a field yet.": "Ninguna familia ha agregado una chacra todavía.",
  "site/src/placing.Say.family: Family": "Familia",
  "site/src/placing.Say.field: Field": "Chacra",
  "site/src/placing.Say.fields_label: Fields": "Chacras",
  "site/src/placing.Say.move: Move the ticked fields to": "Mover las marcadas a",
  "site/src/placing.Say.no_zone: No zone": "Sin zona",
  "site/src/placing.Say.varieties: Varieties": "Variedades",
  "site/src/placing.Say.zone_column: Zone": "Zona",
  "site/src/requests.Say.ask_cancel: Cancel, though the seed was handed over?": "¿Cancelar, aunque ya se entregó la semilla?",
  "site/src/requests.Say.cancel_cost: Do this if it never came, or has spoiled. It won't go back on offer.": "Hágalo si nunca llegó o si se malogró. No volverá a ofrecerse.",
  "site/src/requests.Say.for_field: For {field}": "Para {field}",
  "site/src/requests.Say.givers_news: {stage, select, asked {{family} asks you for {count}.} given {You gave {family} {count}.} planted {You gave {family} {count}, now in their plan.} declined {You declined to give {family} {count}.} giver_left {The request from {family} for {count} ended when you left.} receiver_left {{family} has left, so their request for {count} has ended.} other {{family} canceled a request for {count}.}}": "{stage, select, asked {{family} le pide {count}.} given {Usted entregó {count} a {family}.} planted {Usted entregó {count} a {family}, que ya actualizó su plan.} declined {Usted no aceptó dar {count} a {family}.} giver_left {El pedido de {count} que le hizo {family} terminó cuando usted se retiró.} receiver_left {{family} se retiró, así que su pedido de {count} terminó.} other {{family} canceló un pedido de {count}.}}",
  "site/src/requests.Say.keep: Keep the request": "Mantener el pedido",
  "site/src/requests.Say.receivers_news: {stage, select, asked {You asked {family} for {count}.} given {{family} has handed over {count}.} planted {You added {count} from {family} to your plan.} declined {{family} couldn't give you {count}.} giver_left {{family} has left, so your request for {count} has ended.} receiver_left {Your request to {family} for {count} ended when you left.} other {You canceled your request to {family} for {count}.}}": "{stage, select, asked {Usted pidió {count} a {family}.} given {{family} ya entregó {count}.} planted {Usted agregó a su plan {count} de {family}.} declined {{family} no pudo darle {count}.} giver_left {{family} se retiró, así que el pedido de {count} que usted le hizo terminó.} receiver_left {Su pedido de {count} a {family} terminó cuando usted se retiró.} other {Usted canceló su pedido de {count} a {family}.}}",
  "site/src/requests.Say.step: {to, select, given {We handed it over} declined {Decline} planted {Add it to our plan} other {Cancel the request}}": "{to, select, given {Ya la entregamos} declined {No podemos} planted {Agregar a nuestro plan} other {Cancelar el pedido}}",
  "site/src/reset_screens.Say.back: Back": "Volver",
  "site/src/reset_screens.Say.choose: Choose a password": "Elija una contraseña",
  "site/src/reset_screens.Say.forgot: Forgot your password?": "¿Olvidó su contraseña?",
  "site/src/reset_screens.Say.is_set: Your password has been set.": "Su contraseña está lista.",
  "site/src/reset_screens.Say.new_link: Get a new link": "Pedir otro enlace",
  "site/src/reset_screens.Say.password: Password": "Contraseña",
  "site/src/reset_screens.Say.send: Send a link": "Enviar un enlace",
  "site/src/reset_screens.Say.sent: If that address has an account, a link is on its way. We send at most one every ten minutes. If your invitation has expired, ask to be invited again.": "Si ese correo tiene una cuenta, el enlace va en camino. Enviamos como máximo uno cada diez minutos. Si su invitación venció, pida otra.",
  "site/src/reset_screens.Say.set: Set password": "Guardar la contraseña",
  "site/src/reset_screens.Say.sign_in: Sign in with it": "Entrar con ella",
  "site/src/season_history.Say.accept: Close it": "Cerrarla",
  "site/src/season_history.Say.close: Close this season": "Cerrar esta campaña",
  "site/src/season_history.Say.name_hint: Such as 2026–27.": "Por ejemplo, 2026–27.",
  "site/src/season_history.Say.season_name: Name of the season that's ending": "Nombre de la campaña que termina",
  "site/src/season_history.Say.this_season: This season": "Esta campaña",
  "site/src/season_history.Say.title: Season by season": "Campaña por campaña",
  "site/src/season_history.Say.totals: {safe} protected · {at_risk} at risk · {unplanted} not planted": "{safe, plural, one {# protegida} other {# protegidas}} · {at_risk} en riesgo · {unplanted} sin sembrar",
  "site/src/season_history.Say.warning: Do this after the harvest. Today's standings and totals are kept and shown to visitors, each family's harvest replaces its last one, and no field counts until its family has planned it again. Every offer of seed lapses until its family offers it again. Closing can't be undone.": "Hágalo después de la cosecha. Se guardan la situación de cada variedad y los totales de hoy, y se muestran a los visitantes. La cosecha de cada familia reemplaza a la anterior, y ninguna chacra cuenta hasta que su familia la planifique de nuevo. Cada oferta de semilla vence, hasta que su familia la ofrezca de nuevo. El cierre no se puede deshacer.",
  "site/src/seed_screen.Say.finished: Earlier requests": "Pedidos anteriores",
  "site/src/seed_screen.Say.lead: A handful of spare seed potatoes is enough to start a variety in a second zone.": "Basta un puñado de papas semilla para llevar una variedad a una segunda zona.",
  "site/src/seed_screen.Say.no_offers: You aren't offering any seed.": "No está ofreciendo semilla.",
  "site/src/seed_screen.Say.offer: Offer seed": "Ofrecer semilla",
  "site/src/seed_screen.Say.offered: What we can spare": "Lo que nos sobra",
  "site/src/seed_screen.Say.our_turn: Waiting for you": "Le toca a usted",
  "site/src/seed_screen.Say.their_turn: Waiting for the other family": "Le toca a la otra familia",
  "site/src/seed_screen.Say.title: Our seed": "Nuestra semilla",
  "site/src/shell.Say.account: Your account": "Su cuenta",
  "site/src/shell.Say.fields: Fields": "Chacras",
  "site/src/shell.Say.menu: Account menu": "Menú de la cuenta",
  "site/src/shell.Say.overview: Risk": "Riesgo",
  "site/src/shell.Say.people: People": "Personas",
  "site/src/shell.Say.seed: Seed": "Semilla",
  "site/src/shell.Say.sign_in: Sign in": "Entrar",
  "site/src/shell.Say.sign_out: Sign out": "Salir",
  "site/src/shell.Say.suggestions: Suggestions": "Sugerencias",
  "site/src/shell.Say.waiting: You're signed in as a visitor. If your family farms here, ask a coordinator to let you in.": "Entró como visitante. Si su familia siembra aquí, pida a quien coordina que la admita.",
  "site/src/shell.Say.zones: Zones": "Zonas",
  "site/src/sign_in.Say.again: Sign in again": "Vuelva a entrar",
  "site/src/sign_in.Say.as_visitor: Continue as a visitor": "Seguir como visitante",
  "site/src/sign_in.Say.code: Code": "Código",
  "site/src/sign_in.Say.code_sent: We've emailed you a code.": "Le enviamos un código por correo.",
  "site/src/sign_in.Say.create: Create an account": "Crear una cuenta",
  "site/src/sign_in.Say.ended: Your session has ended.": "Su sesión terminó.",
  "site/src/sign_in.Say.family_name: Name": "Nombre",
  "site/src/sign_in.Say.join: Join": "Registrarse",
  "site/src/sign_in.Say.name_hint: How your neighbors know your family.": "Como conocen los vecinos a su familia.",
  "site/src/sign_in.Say.sign_in: Sign in": "Entrar",
  "site/src/sign_in.Say.welcome: Welcome": "Le damos la bienvenida",
  "site/src/suggestions_screen.Say.field: Field": "Chacra",
  "site/src/suggestions_screen.Say.in_no_zone: In no zone": "En ninguna zona",
  "site/src/suggestions_screen.Say.lead: Where spare seed could give a variety another zone. Each family decides about its own fields.": "Dónde la semilla que sobra podría darle otra zona a una variedad. Cada familia decide sobre sus chacras.",
  "site/src/suggestions_screen.Say.no_room: Waiting for room": "Falta espacio",
  "site/src/suggestions_screen.Say.no_room_lead: There's seed for these, but any room in other zones is taken, or needed for the suggestions. A field's room counts once it has a zone and a plan for this season, unless it lists a loss.": "Hay semilla, pero el espacio en otras zonas está ocupado o hace falta para las sugerencias. El espacio de una chacra cuenta cuando tiene zona y un plan para esta campaña, salvo que tenga una pérdida.",
  "site/src/suggestions_screen.Say.no_seed: Waiting for seed": "Falta semilla",
  "site/src/suggestions_screen.Say.no_seed_lead: Nobody offers seed of these, or it has all already been asked for.": "Nadie ofrece semilla de estas variedades, o ya está toda pedida.",
  "site/src/suggestions_screen.Say.nothing: No variety needs another zone right now.": "Ninguna variedad necesita otra zona por ahora.",
  "site/src/suggestions_screen.Say.other_fields: See every field with room": "Ver todas las chacras con espacio",
  "site/src/suggestions_screen.Say.ours: For your fields": "Para sus chacras",
  "site/src/suggestions_screen.Say.seed_from: {count, plural, one {# seed potato} other {# seed potatoes}} from {family}": "{count, plural, one {# papa semilla} other {# papas semilla}} de {family}",
  "site/src/suggestions_screen.Say.theirs: For other families' fields": "Para las chacras de otras familias",
  "site/src/suggestions_screen.Say.title: Suggestions": "Sugerencias",
  "site/src/suggestions_screen.Say.under_way: On the way": "En camino",
  "site/src/suggestions_screen.Say.under_way_lead: These will be protected once the seed that was asked for is in a plan.": "Quedarán protegidas cuando la semilla pedida esté en un plan.",
  "site/src/varieties_screen.Say.add: Add a variety": "Agregar una variedad",
  "site/src/varieties_screen.Say.empty: No varieties have been added yet.": "Aún no se ha agregado ninguna variedad.",
  "site/src/varieties_screen.Say.last_season: Last season": "Campaña pasada",
  "site/src/varieties_screen.Say.lead: Every native potato that the community knows, and how safe it is this season.": "Todas las papas nativas que conoce la comunidad, y qué tan seguras están esta campaña.",
  "site/src/varieties_screen.Say.lead_closed: Every native potato that the community knows, and how safe it was when {season} closed.": "Todas las papas nativas que conoce la comunidad, y qué tan seguras estaban al cierre de {season}.",
  "site/src/varieties_screen.Say.lead_no_record: Every native potato that the community knows. Once a season has closed, you'll see how safe each one was.": "Todas las papas nativas que conoce la comunidad. Cuando se cierre una campaña, verá qué tan seguras estuvieron.",
  "site/src/varieties_screen.Say.missing: Missing": "Faltante",
  "site/src/varieties_screen.Say.notes: Notes": "Notas",
  "site/src/varieties_screen.Say.standing: This season": "Esta campaña",
  "site/src/varieties_screen.Say.title: Varieties": "Variedades",
  "site/src/variety_forms.Say.color: {color, select, cream {Cream} yellow {Yellow} brown {Brown} pink {Pink} red {Red} purple {Purple} other {Black}}": "{color, select, cream {Crema} yellow {Amarillo} brown {Marrón} pink {Rosado} red {Rojo} purple {Morado} other {Negro}}",
  "site/src/variety_forms.Say.correct: Edit": "Editar",
  "site/src/variety_forms.Say.marking: {marking, select, plain {None} eyes {Around the eyes} patches {Patches} other {Speckles}}": "{marking, select, plain {Ninguna} eyes {Alrededor de los ojos} patches {Grandes} other {Salpicadas}}",
  "site/src/variety_forms.Say.marking_color: Color of the markings": "Color de las manchas",
  "site/src/variety_forms.Say.marking_label: Markings": "Manchas",
  "site/src/variety_forms.Say.new_variety: New variety": "Variedad nueva",
  "site/src/variety_forms.Say.notes_hint: Other names, taste or uses. Anyone can read this, so don't say who keeps it.": "Otros nombres, sabor o usos. Cualquiera puede leerlo, así que no diga quién la conserva.",
  "site/src/variety_forms.Say.shape: {shape, select, round {Round} oval {Oval} long {Long} curved {Curved} other {Knobbly}}": "{shape, select, round {Redonda} oval {Ovalada} long {Alargada} curved {Curva} other {Nudosa}}",
  "site/src/variety_forms.Say.shape_label: Shape": "Forma",
  "site/src/variety_forms.Say.skin: Skin": "Cáscara",
  "site/src/variety_forms.Say.variety_name: Name": "Nombre",
  "site/src/variety_screen.Say.harvested_by: Who harvested it": "Quién la cosechó",
  "site/src/variety_screen.Say.no_harvest: It's in no family's harvest from last season.": "No está en la cosecha de ninguna familia de la campaña pasada.",
  "site/src/variety_screen.Say.no_room: No field in another zone has room.": "Ninguna chacra de otra zona tiene espacio.",
  "site/src/variety_screen.Say.no_seed: Nobody has any on offer.": "Nadie la está ofreciendo.",
  "site/src/variety_screen.Say.nowhere: It's in no field this season.": "No está en ninguna chacra esta campaña.",
  "site/src/variety_screen.Say.planned_in: Where it's planned": "Dónde se sembrará",
  "site/src/variety_screen.Say.potatoes: {count, plural, one {# seed potato} other {# seed potatoes}}": "{count, plural, one {# papa semilla} other {# papas semilla}}",
  "site/src/variety_screen.Say.private: Only the community's families can see who keeps this variety, and where.": "Solo las familias de la comunidad pueden ver quién conserva esta variedad, y dónde.",
  "site/src/variety_screen.Say.room: Room for {count, number}": "Espacio para {count, number}",
  "site/src/variety_screen.Say.room_elsewhere: Room in other zones": "Espacio en otras zonas",
  "site/src/variety_screen.Say.spare_seed: Spare seed": "Semilla disponible",
  "site/src/variety_screen.Say.when_closed: When {season} closed": "Al cierre de {season}",
  "site/src/zone_forms.Say.altitude: Height in meters": "Altitud en metros",
  "site/src/zone_forms.Say.new_zone: New zone": "Zona nueva",
  "site/src/zone_forms.Say.threat: Main threat": "Amenaza principal",
  "site/src/zone_forms.Say.zone_name: Name": "Nombre",
  "site/src/zones_screen.Say.add: Add a zone": "Agregar una zona",
  "site/src/zones_screen.Say.change: Change {name}": "Cambiar {name}",
  "site/src/zones_screen.Say.edit_zone: Edit the zone": "Editar la zona",
  "site/src/zones_screen.Say.field_count: {count, plural, =0 {No fields} one {# field} other {# fields}}": "{count, plural, =0 {Sin chacras} one {# chacra} other {# chacras}}",
  "site/src/zones_screen.Say.fields: Every family's fields": "Las chacras de todas las familias",
  "site/src/zones_screen.Say.lead: Put fields in the same zone if one frost or disease would hit them together.": "Junte en una zona las chacras que sufrirían la misma helada o enfermedad.",
  "site/src/zones_screen.Say.no_zones: There are no zones yet. It takes two to protect a variety.": "Aún no hay zonas. Hacen falta dos para proteger una variedad.",
  "site/src/zones_screen.Say.removal_cost: Its fields will protect nothing until you put them in another zone.": "Sus chacras no protegerán nada hasta que las ponga en otra zona.",
  "site/src/zones_screen.Say.remove_zone: Remove the zone": "Quitar la zona",
  "site/src/zones_screen.Say.title: Zones": "Zonas",
  "site/src/zones_screen.Say.unplaced: {count, plural, one {# field has no zone, so it protects} other {# fields have no zone, so they protect}} nothing yet.": "{count, plural, one {# chacra no tiene zona, así que aún no protege} other {# chacras no tienen zona, así que aún no protegen}} nada.",
  "text: (what you haven't saved will be lost)": "(se perderá lo que no haya guardado)",
  "text: A change made by the previous account may or may not have been saved.": "No se sabe si se guardó un cambio de la cuenta anterior.",
  "text: A change wasn't kept, because its item has been closed, replaced or removed.": "Un cambio no se guardó, porque lo que editaba se cerró, se reemplazó o se quitó.",
  "text: A family has planned, harvested, lost, offered or asked for this variety, so it has to stay.": "Una familia planificó, cosechó, perdió, ofreció o pidió esta variedad, así que tiene que quedarse.",
  "text: A password has to be 1 to 4,096 bytes.": "La contraseña debe tener entre 1 y 4096 bytes.",
  "text: A service that this site needs isn't available. Please try again.": "Un servicio que necesita este sitio no está disponible. Inténtelo de nuevo.",
  "text: Cancel": "Cancelar",
  "text: Choose one of the options.": "Elija una de las opciones.",
  "text: Dismiss": "Cerrar",
  "text: Done": "Listo",
  "text: Enter a name of up to 100 characters.": "Escriba un nombre de hasta 100 caracteres.",
  "text: Enter a name of up to 60 characters.": "Escriba un nombre de hasta 60 caracteres.",
  "text: Enter a name that can be seen.": "Escriba un nombre que se pueda ver.",
  "text: Enter a whole number from 1 to 1,000,000.": "Escriba un número entero entre uno y un millón.",
  "text: Enter a whole number.": "Escriba un número entero.",
  "text: Enter the height in meters, up to 7,000.": "Escriba la altitud en metros, hasta 7000.",
  "text: It will keep trying.": "Se seguirá intentando.",
  "text: Keep mine": "Dejar lo mío",
  "text: Keep the notes to 500 characters.": "Las notas pueden tener hasta 500 caracteres.",
  "text: No matches": "Sin coincidencias",
  "text: Nothing is planned for this season yet, so it can't be closed.": "Aún no hay nada planificado para esta campaña, así que no se puede cerrar.",
  "text: Notifications": "Avisos",
  "text: OK": "Aceptar",
  "text: Only its own family can change a field.": "Solo su propia familia puede cambiar una chacra.",
  "text: Part of it may have been done, so please check.": "Puede que se haya hecho una parte. Revíselo.",
  "text: Part of this form may not have loaded. Continue anyway?": "Puede que parte del formulario no haya cargado. ¿Continuar de todos modos?",
  "text: Plan this field for the new season first.": "Primero planifique esta chacra para la nueva campaña.",
  "text: Please sign in.": "Entre con su cuenta.",
  "text: Reload": "Volver a cargar",
  "text: Seed is on its way to this field. Cancel those requests first.": "Hay semilla en camino a esta chacra. Primero cancele esos pedidos.",
  "text: Sign in again first.": "Primero vuelva a entrar.",
  "text: Signing out. Please keep this page open while your changes are sent.": "Saliendo. No cierre la página mientras se envían sus cambios.",
  "text: Some changes haven't been saved. Sign out anyway?": "Hay cambios sin guardar. ¿Salir de todos modos?",
  "text: Some of what you typed was missed while the form was busy. Please check the form before you send it.": "Parte de lo que escribió se perdió mientras el formulario estaba ocupado. Revíselo antes de enviarlo.",
  "text: Someone has just moved or removed one of those fields. Choose them again.": "Alguien acaba de mover o quitar una de esas chacras. Vuelva a marcarlas.",
  "text: Something wasn't saved, because you were being signed in or out. Please try again.": "Algo no se guardó, porque usted estaba entrando o saliendo. Inténtelo de nuevo.",
  "text: Something went wrong.": "Algo salió mal.",
  "text: Suggestions": "Sugerencias",
  "text: That account has been disabled.": "Esa cuenta está desactivada.",
  "text: That account needs a code to sign in, and this page can't take one.": "Esa cuenta necesita un código para entrar, y esta página no puede recibirlo.",
  "text: That changed just as you pressed it, so nothing was done. Please check it and press again.": "Eso cambió justo cuando lo tocó, así que no se hizo nada. Revíselo y tóquelo de nuevo.",
  "text: That code is wrong or has expired.": "Ese código es incorrecto o ya venció.",
  "text: That could be two numbers. Write {whole} or {decimal}.": "Eso puede leerse como dos números distintos. Escriba {whole} o {decimal}.",
  "text: That didn't get through, and wasn't saved. Please try again.": "No llegó y no se guardó. Inténtelo de nuevo.",
  "text: That didn't go through, because this has changed since you saw it. Please check it and try again.": "No se hizo, porque esto cambió desde que lo vio. Revíselo e inténtelo de nuevo.",
  "text: That email address already has an account. If it's yours, sign in.": "Ese correo ya tiene una cuenta. Si es suya, entre con ella.",
  "text: That field has been removed.": "Esa chacra ya se quitó.",
  "text: That field only has room for {count} more.": "En esa chacra solo hay espacio para {count} más.",
  "text: That isn't a valid email address.": "Ese correo no es válido.",
  "text: That isn't a valid name or email address.": "Ese nombre o correo no es válido.",
  "text: That isn't in your family's harvest.": "Eso no está en la cosecha de su familia.",
  "text: That isn't your current password.": "Esa no es su contraseña actual.",
  "text: That isn't your password.": "Esa no es su contraseña.",
  "text: That name or email address already has an account.": "Ese nombre o correo ya tiene una cuenta.",
  "text: That name or email address already has an account. If it's yours, sign in.": "Ese nombre o correo ya tiene una cuenta. Si es suya, entre con ella.",
  "text: That offer has only {count} left.": "Esa oferta ya solo tiene {count}.",
  "text: That password is too common.": "Esa contraseña es demasiado común.",
  "text: That season has already been closed.": "Esa campaña ya se cerró.",
  "text: That season has closed, so nothing was changed.": "Esa campaña ya se cerró, así que no se cambió nada.",
  "text: That seed is another family's.": "Esa semilla es de otra familia.",
  "text: That seed is no longer on offer.": "Esa semilla ya no se ofrece.",
  "text: That seed is your own, so there's no need to ask.": "Esa semilla es suya, así que no hace falta pedirla.",
  "text: That step isn't your family's to take.": "Ese paso no le toca a su familia.",
  "text: That variety is already in this field. Change its number instead.": "Esa variedad ya está en esta chacra. Cambie su cantidad.",
  "text: That variety is no longer in this field.": "Esa variedad ya no está en esta chacra.",
  "text: That variety isn't in the catalog.": "Esa variedad no está en el catálogo.",
  "text: That was saved, but the server's reply was lost. Please reload the page.": "Se guardó, pero se perdió la respuesta del servidor. Vuelva a cargar la página.",
  "text: That was saved, but this page couldn't be brought up to date. {reason}": "Se guardó, pero no se pudo actualizar la página. {reason}",
  "text: That was saved, but this page is out of date. Please reload it.": "Se guardó, pero la página está desactualizada. Vuelva a cargarla.",
  "text: That was the same as your earlier try, so it's been saved only once.": "Era igual a su intento anterior, así que se guardó una sola vez.",
  "text: That wasn't saved, because the server can't be reached. Please try again.": "No se guardó, porque no hay conexión con el servidor. Inténtelo de nuevo.",
  "text: That wasn't saved, because this has changed since you opened it. Please check it and try again.": "No se guardó, porque esto cambió desde que lo abrió. Revíselo e inténtelo de nuevo.",
  "text: That zone has been removed.": "Esa zona ya se quitó.",
  "text: The change that this page was checking on was saved after all.": "El cambio que se estaba comprobando sí se guardó.",
  "text: The form was busy, so it didn't take what you typed: “{text}”": "El formulario estaba ocupado y no recibió lo que escribió: «{text}»",
  "text: The form was busy, so your last press didn't count.": "El formulario estaba ocupado, así que su último toque no contó.",
  "text: The password can't be the name that you sign in with.": "La contraseña no puede ser el nombre con el que entra.",
  "text: The password is too long. It can be at most {count} bytes.": "La contraseña es muy larga. Puede tener hasta {count} bytes.",
  "text: The password is too long. It can have at most {count} characters.": "La contraseña es muy larga. Puede tener hasta {count} caracteres.",
  "text: The password is too short. It needs at least {count} characters.": "La contraseña es muy corta. Necesita al menos {count} caracteres.",
  "text: The server can't be reached. Please try again.": "No hay conexión con el servidor. Inténtelo de nuevo.",
  "text: The server didn't answer. Please try again.": "El servidor no respondió. Inténtelo de nuevo.",
  "text: The server isn't answering, so your change may not have been saved. This page will keep checking.": "El servidor no responde, y puede que su cambio no se haya guardado. La página seguirá comprobándolo.",
  "text: The server refused that.": "El servidor lo rechazó.",
  "text: The server refused to sign you out, so you may still be signed in.": "El servidor no cerró su sesión, y puede que siga abierta.",
  "text: There have been too many attempts. Try again later.": "Hubo demasiados intentos. Inténtelo más tarde.",
  "text: There have been too many tries. Please wait a while, and try again.": "Hubo demasiados intentos. Espere un rato e inténtelo de nuevo.",
  "text: There's already a variety with that name.": "Ya hay una variedad con ese nombre.",
  "text: There's already a zone with that name.": "Ya hay una zona con ese nombre.",
  "text: There's nothing at this address.": "No hay nada en esta dirección.",
  "text: This browser is too old for this page, so parts of it may not work.": "Este navegador es muy antiguo, y puede que partes de la página no funcionen.",
  "text: This changed to “{text}” while you were editing.": "Esto cambió a «{text}» mientras usted lo editaba.",
  "text: This changed while you were editing.": "Esto cambió mientras usted lo editaba.",
  "text: This field has already been planned for this season.": "Esta chacra ya se planificó para esta campaña.",
  "text: This field has changed, so no loss was reported. Please look again.": "Esta chacra ha cambiado, así que no se registró ninguna pérdida. Revísela de nuevo.",
  "text: This field's plan already needs room for {count}.": "El plan de esta chacra ya necesita espacio para {count}.",
  "text: This form hasn't finished loading. Please try again.": "El formulario no ha terminado de cargar. Inténtelo de nuevo.",
  "text: This is only for families. Ask a coordinator to let you in.": "Esto es solo para las familias. Pida a quien coordina que admita a la suya.",
  "text: This is required.": "Este dato es obligatorio.",
  "text: This isn't valid.": "Esto no es válido.",
  "text: This link has been used or has expired.": "Este enlace ya se usó o venció.",
  "text: This may or may not have been saved. Please check.": "No se sabe si esto se guardó. Revíselo.",
  "text: This page changed as it loaded, so nothing was done. Please try again.": "La página cambió al cargar, así que no se hizo nada. Inténtelo de nuevo.",
  "text: This page changed before you could answer “{text}”": "La página cambió antes de que respondiera a «{text}»",
  "text: This page couldn't be brought up to date. It will keep trying.": "No se pudo actualizar la página. Se seguirá intentando.",
  "text: This page did not load fully.": "La página no cargó por completo.",
  "text: This page has changed, and your text may not have been saved. You had typed: “{text}”": "La página cambió y puede que su texto no se haya guardado. Había escrito: «{text}»",
  "text: This page is out of date. Please reload it.": "Esta página está desactualizada. Vuelva a cargarla.",
  "text: This site can't send email yet.": "Este sitio aún no puede enviar correos.",
  "text: This site has no room to save that. Please try again later.": "Este sitio no tiene espacio para guardar eso. Inténtelo más tarde.",
  "text: Those details don't match an account.": "Esos datos no corresponden a ninguna cuenta.",
  "text: Tick at least one variety.": "Marque al menos una variedad.",
  "text: Use theirs": "Usar el otro cambio",
  "text: Waiting for the server. Please keep this page open.": "Esperando al servidor. No cierre la página.",
  "text: What you had typed here has been put back.": "Se recuperó lo que había escrito aquí.",
  "text: You already have a field with that name.": "Ya tiene una chacra con ese nombre.",
  "text: You already offer that variety. Change its number instead.": "Ya ofrece esa variedad. Cambie su cantidad.",
  "text: You aren't allowed to do that.": "No tiene permiso para hacer eso.",
  "text: You don't have enough storage left for that.": "No le queda almacenamiento suficiente para eso.",
  "text: You need an invitation to join.": "Necesita una invitación para registrarse.",
  "text: You sign in with your organization's account, so you can't add another way to sign in.": "Usted entra con la cuenta de su organización, así que no puede agregar otra forma de entrar.",
  "text: You're signed in now. Please try again.": "Ya entró. Inténtelo de nuevo.",
  "text: You're signed out on this device. Waiting for the server.": "Ya salió en este dispositivo. Esperando al servidor.",
  "text: You've already been invited. To choose a password, open the link in your invitation. If that's lost or has expired, ask to be invited again.": "Ya tiene una invitación. Para elegir una contraseña, abra su enlace. Si se perdió o venció, pida otra.",
  "text: You've been asked for {count} of these. Answer those requests first.": "Le han pedido {count} de estas. Primero responda esos pedidos.",
  "text: Your account has been created. Please sign in.": "Su cuenta está creada. Ya puede entrar.",
  "text: Your account may have been created. If you can't sign in, try again.": "Puede que su cuenta se haya creado. Si no puede entrar, inténtelo de nuevo.",
  "text: Your earlier try may have been saved, so this one wasn't sent. Please check, and try again if you still need to.": "Puede que su intento anterior se haya guardado, así que este no se envió. Revíselo y repítalo si hace falta.",
  "text: Your earlier try was saved, so this one wasn't sent. Please check.": "Su intento anterior se guardó, así que este no se envió. Revíselo.",
  "text: Your family has already asked for that seed for this field.": "Su familia ya pidió esa semilla para esta chacra.",
  "text: Your last change may not have been saved before you left. Please check.": "Puede que su último cambio no se haya guardado antes de salir. Revíselo.",
  "text: Your last change wasn't saved before you left.": "Su último cambio no se guardó antes de salir.",
  "text: {name} has been planted in this field meanwhile. Untick it.": "Mientras tanto, ya se sembró {name} en esta chacra. Desmárquela.",
  "text: {reason} An earlier try may have been saved, so please check.": "{reason} Puede que un intento anterior se haya guardado. Revíselo."
}
