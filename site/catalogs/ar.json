{
  "deps/extra/data_table/data_table.Say.table_search: Search": "بحث",
  "deps/extra/data_table/data_table.Say.table_filter: Filter by {column}": "تصفية حسب {column}",
  "deps/extra/data_table/data_table.Say.table_filter_in_use: Filter by {column} ({count, number})": "تصفية حسب {column} ({count, number})",
  "deps/extra/data_table/data_table.Say.table_yes: Yes": "نعم",
  "deps/extra/data_table/data_table.Say.table_no: No": "لا",
  "deps/extra/data_table/data_table.Say.table_number: {n, number}": "{n, number}",
  "deps/extra/data_table/data_table.Say.table_reset: Reset": "إعادة ضبط",
  "deps/extra/data_table/data_table.Say.table_columns: Columns": "الأعمدة",
  "deps/extra/data_table/data_table.Say.table_resize: Resize {column}": "تغيير عرض {column}",
  "deps/extra/data_table/data_table.Say.table_sort: Sort by": "ترتيب حسب",
  "deps/extra/data_table/data_table.Say.table_unsorted: Default order": "الترتيب الأصلي",
  "deps/extra/data_table/data_table.Say.table_ascending: {column}, ascending": "{column}، تصاعديًا",
  "deps/extra/data_table/data_table.Say.table_descending: {column}, descending": "{column}، تنازليًا",
  "deps/extra/data_table/data_table.Say.table_sort_rank: {column}, sort {rank, number}": "{column}، الترتيب {rank, number}",
  "deps/extra/data_table/data_table.Say.table_blank: (blank)": "(فارغ)",
  "deps/extra/data_table/data_table.Say.table_loading: Loading…": "جارٍ التحميل…",
  "deps/extra/data_table/data_table.Say.table_no_rows: Nothing here yet": "لا شيء هنا بعد",
  "deps/extra/data_table/data_table.Say.table_no_matches: No results": "لا نتائج",
  "deps/extra/data_table/data_table.Say.table_no_matches_hint: Try other words, or fewer filters.": "جرّبي كلمات أخرى أو مرشّحات أقل.",
  "deps/extra/data_table/data_table.Say.table_clear_filters: Clear filters": "مسح المرشّحات",
  "deps/extra/data_table/data_table.Say.table_select_row: Select {row}": "تحديد {row}",
  "deps/extra/data_table/data_table.Say.table_select_page: Select all rows shown": "تحديد كل الصفوف الظاهرة",
  "deps/extra/data_table/data_table.Say.table_select_all: Select all {total, number}": "تحديد الكل ({total, number})",
  "deps/extra/data_table/data_table.Say.table_selected: {count, number} of {total, number} selected": "المحدّد {count, number} من {total, number}",
  "deps/extra/data_table/data_table.Say.table_clear_selection: Clear selection": "إلغاء التحديد",
  "deps/extra/data_table/data_table.Say.table_showing: {first, number}–{last, number} of {total, number}": "{first, number}–{last, number} من {total, number}",
  "deps/extra/data_table/data_table.Say.table_page_size: Rows per page": "عدد الصفوف في الصفحة",
  "site/src/words.Say.title: Pipe Around the Corner": "ماسورة حول الزاوية",
  "site/src/words.Say.tagline: Join two pipes that don’t line up, with two elbows and three cuts.": "صِلي ماسورتين ليستا على استقامة واحدة، بكوعين وثلاث قطع.",
  "site/src/words.Say.mm: mm": "مم",
  "site/src/words.Say.comma: ,": "،",
  "site/src/words.Say.measure: Measure the gap": "قيسي المسافة",
  "site/src/words.Say.measure_hint: Stand at pipe A and look toward pipe B. Measure from center line to center line.": "قفي عند الماسورة A وانظري نحو الماسورة B. قيسي من المحور إلى المحور.",
  "site/src/words.Say.sideways_offset: Sideways offset": "الإزاحة الجانبية",
  "site/src/words.Say.vertical_offset: Vertical offset": "الإزاحة الرأسية",
  "site/src/words.Say.which_side: Which side B is on": "الجهة التي تقع فيها B",
  "site/src/words.Say.which_level: Whether B is higher or lower": "هل B أعلى أم أسفل",
  "site/src/words.Say.left: Left": "يسار",
  "site/src/words.Say.right: Right": "يمين",
  "site/src/words.Say.up: Up": "أعلى",
  "site/src/words.Say.down: Down": "أسفل",
  "site/src/words.Say.choose_one: Choose one.": "اختاري أحدهما.",
  "site/src/words.Say.room_along_run: Room along the run": "المسافة المتاحة طوليًا",
  "site/src/words.Say.room_hint: From A to B, measured to the bottom of any sockets": "من A إلى B، حتى قاع التجويف إن وُجد",
  "site/src/words.Say.coupling_socket: Coupling socket": "تجويف الوصلة",
  "site/src/words.Say.coupling_hint: Its depth at A and at B, or 0 for none": "عمقه عند A وعند B، أو 0 إن لم توجد وصلة",
  "site/src/words.Say.bare_pipe: Bare pipe": "الجزء المكشوف",
  "site/src/words.Say.bare_pipe_hint: The space that your tool needs between fittings": "ما تحتاجه أداتك من الماسورة بين وصلة وأخرى",
  "site/src/words.Say.clearance: Clearance": "الخلوص",
  "site/src/words.Say.clearance_hint: The gap to keep from obstacles. Allow for the fittings’ extra width.": "الفراغ الذي يُترك بين الماسورة والعوائق. احسبي فيه زيادة عرض الوصلات.",
  "site/src/words.Say.bad_length: Enter whole millimeters, from 0 to {most}.": "أدخلي مليمترات بلا كسور، من 0 إلى {most}.",
  "site/src/words.Say.bad_positive_length: Enter whole millimeters, from 1 to {most}.": "أدخلي مليمترات بلا كسور، من 1 إلى {most}.",
  "site/src/words.Say.unfinished: Finish the measurements to see the route.": "أكملي القياسات ليظهر المسار.",
  "site/src/words.Say.form_damaged: Your saved measurements couldn’t be read. Enter them again.": "تعذّرت قراءة قياساتك المحفوظة. أدخليها من جديد.",
  "site/src/words.Say.obstacles: Obstacles": "العوائق",
  "site/src/words.Say.no_obstacles: Add anything that’s in the way, and the route will keep clear of it.": "أضيفي كل ما يعترض الطريق، ليبتعد عنه المسار.",
  "site/src/words.Say.obstacles_damaged: Some of your saved obstacles couldn’t be read, so the pipe may hit them. Add any that are missing before you cut.": "تعذّرت قراءة بعض عوائقك المحفوظة، وقد تصطدم بها الماسورة. أضيفي ما ينقص منها قبل القص.",
  "site/src/words.Say.add_obstacle: Add an obstacle": "إضافة عائق",
  "site/src/words.Say.edit_obstacle: Edit {name}": "تعديل {name}",
  "site/src/words.Say.obstacle_name: Name": "الاسم",
  "site/src/words.Say.obstacle_hint: Measure near and far from A, as you did the room, and the rest from A’s center line, looking toward B. Leave a face blank if there’s no end that way.": "قيسي الوجهين القريب والبعيد من A كما قستِ المسافة المتاحة، والباقي من محور A وأنتِ تنظرين نحو B. اتركي الوجه فارغًا إن لم تكن للعائق نهاية في تلك الجهة.",
  "site/src/words.Say.near_face: Near face": "الوجه القريب",
  "site/src/words.Say.far_face: Far face": "الوجه البعيد",
  "site/src/words.Say.left_face: Left face": "الوجه الأيسر",
  "site/src/words.Say.right_face: Right face": "الوجه الأيمن",
  "site/src/words.Say.bottom_face: Bottom face": "الوجه السفلي",
  "site/src/words.Say.top_face: Top face": "الوجه العلوي",
  "site/src/words.Say.side_of: {face}: which way from A’s center line": "{face}: جهته من محور A",
  "site/src/words.Say.no_name: Give it a name.": "أعطيه اسمًا.",
  "site/src/words.Say.name_taken: You already have an obstacle with this name.": "لديكِ عائق آخر بهذا الاسم.",
  "site/src/words.Say.no_faces: Give at least one face.": "أدخلي وجهًا واحدًا على الأقل.",
  "site/src/words.Say.far_before_near: The far face can’t be nearer than the near face.": "لا يمكن أن يكون الوجه البعيد أقرب من الوجه القريب.",
  "site/src/words.Say.right_before_left: The right face can’t be to the left of the left face.": "لا يمكن أن يقع الوجه الأيمن على يسار الوجه الأيسر.",
  "site/src/words.Say.top_below_bottom: The top face can’t be below the bottom face.": "لا يمكن أن يقع الوجه العلوي تحت الوجه السفلي.",
  "site/src/words.Say.near_is: near {length}": "القريب {length}",
  "site/src/words.Say.far_is: far {length}": "البعيد {length}",
  "site/src/words.Say.left_face_is: left face {place}": "الوجه الأيسر {place}",
  "site/src/words.Say.right_face_is: right face {place}": "الوجه الأيمن {place}",
  "site/src/words.Say.bottom_is: bottom {place}": "الوجه السفلي {place}",
  "site/src/words.Say.top_is: top {place}": "الوجه العلوي {place}",
  "site/src/words.Say.leftward: {length} left": "{length} يسارًا",
  "site/src/words.Say.rightward: {length} right": "{length} يمينًا",
  "site/src/words.Say.downward: {length} down": "{length} للأسفل",
  "site/src/words.Say.upward: {length} up": "{length} للأعلى",
  "site/src/words.Say.choose_elbow: Choose an elbow": "اختاري الكوع",
  "site/src/words.Say.elbow_name: {angle}° elbow": "كوع {angle}°",
  "site/src/words.Say.elbow_sizes: Socket {socket} · center to mouth {mouth}": "التجويف {socket} · من المركز إلى الفوهة {mouth}",
  "site/src/words.Say.fits: Fits: needs {needed} of the {room} mm.": "مناسب: يحتاج {needed} من أصل {room} مم.",
  "site/src/words.Say.too_long: Too long: needs {needed} mm of room, {over} more than you have.": "المسار طويل: يحتاج {needed} مم، أي أكثر من المتاح بمقدار {over}.",
  "site/src/words.Say.too_tight: Too tight: the middle piece would be {cut} mm, and its two sockets need {sockets}.": "المسار ضيّق: طول القطعة الوسطى {cut} مم، وتجويفاها يحتاجان {sockets}.",
  "site/src/words.Say.no_pipe: Too tight: there would be no pipe between the elbows, and their two sockets need {sockets} mm.": "المسار ضيّق: لا يبقى مكان لماسورة بين الكوعين، وتجويفاهما يحتاجان {sockets} مم.",
  "site/src/words.Say.too_tight_bare: Too tight: the middle piece would be {cut} mm, and its two sockets and the bare pipe need {needed}.": "المسار ضيّق: طول القطعة الوسطى {cut} مم، وتجويفاها مع الجزء المكشوف يحتاجان {needed}.",
  "site/src/words.Say.no_pipe_bare: Too tight: there would be no pipe between the elbows, and their two sockets and the bare pipe need {needed} mm.": "المسار ضيّق: لا يبقى مكان لماسورة بين الكوعين، وتجويفاهما مع الجزء المكشوف يحتاجان {needed} مم.",
  "site/src/words.Say.in_line: Not needed: the pipes are already in line.": "لا حاجة إليه: الماسورتان على استقامة واحدة.",
  "site/src/words.Say.blocked: Blocked by {names}.": "المسار مسدود بسبب: {names}.",
  "site/src/words.Say.cut_list: Cut list": "أطوال القص",
  "site/src/words.Say.for_elbows: For two {angle}° elbows": "لكوعين بزاوية {angle}°",
  "site/src/words.Say.fell_back: The {angle}° elbow that you chose doesn’t work here, so this list is for another.": "كوع {angle}° الذي اخترتِه لا يصلح هنا، فهذه الأطوال لكوع آخر.",
  "site/src/words.Say.first_piece: A to the first elbow": "من A إلى الكوع الأول",
  "site/src/words.Say.middle_piece: Between the elbows": "بين الكوعين",
  "site/src/words.Say.last_piece: Second elbow to B": "من الكوع الثاني إلى B",
  "site/src/words.Say.total: {length} mm of pipe in all, before saw cuts": "المجموع {length} مم من المواسير، دون هدر القص",
  "site/src/words.Say.slide: Slide the offset along the run": "حرّكي الكوعين على طول الخط",
  "site/src/words.Say.center_it: Center it": "إلى المنتصف",
  "site/src/words.Say.blocked_cuts: First cuts that are blocked: {stretches} mm": "أطوال القطعة الأولى المسدودة: {stretches} مم",
  "site/src/words.Say.from_to: {from} to {to}": "من {from} إلى {to}",
  "site/src/words.Say.moved_toward_a: Moved {length} mm toward A to clear {names}.": "أُزيح الكوعان {length} مم نحو A لتفادي {names}.",
  "site/src/words.Say.moved_toward_b: Moved {length} mm toward B to clear {names}.": "أُزيح الكوعان {length} مم نحو B لتفادي {names}.",
  "site/src/words.Say.straight_through: The pipes are in line, so they need no elbows. There are {room} mm between them.": "الماسورتان على استقامة واحدة، فلا حاجة إلى أكواع. المسافة بينهما {room} مم.",
  "site/src/words.Say.straight_hits: The straight pipe hits {names}.": "الماسورة المستقيمة تصطدم بما يلي: {names}.",
  "site/src/words.Say.none_works: None of your elbows works here. A sharper one needs less room, and a gentler one leaves more pipe between the sockets.": "لا يصلح هنا أيّ من أكواعك. الزاوية الأكبر تحتاج مسافة أقل، والزاوية الأصغر تترك ماسورة أطول بين التجويفين.",
  "site/src/words.Say.all_blocked: None of your elbows works here, since obstacles block those that fit. Check the obstacles and the clearance, or try an elbow of another angle.": "لا يصلح هنا أيّ من أكواعك، فالعوائق تسدّ مسار كل كوع تكفيه المسافة. راجعي العوائق والخلوص، أو جرّبي كوعًا بزاوية أخرى.",
  "site/src/words.Say.offcut: Offcut": "فضلة ماسورة",
  "site/src/words.Say.offcut_piece: Which piece the offcut is for": "القطعة التي تُستعمل لها الفضلة",
  "site/src/words.Say.as_first_piece: First piece": "القطعة الأولى",
  "site/src/words.Say.as_last_piece: Last piece": "القطعة الأخيرة",
  "site/src/words.Say.no_cut_needed: Offcut: no cut needed": "فضلة: لا حاجة إلى القص",
  "site/src/words.Say.offcut_too_short: Offcut not used: this piece has to be at least {least} mm.": "لم تُستعمل الفضلة: يجب ألّا يقلّ طول هذه القطعة عن {least} مم.",
  "site/src/words.Say.offcut_too_long: Offcut not used: this piece can be at most {most} mm.": "لم تُستعمل الفضلة: يجب ألّا يزيد طول هذه القطعة على {most} مم.",
  "site/src/words.Say.offcut_hits: Offcut not used: the pipe would hit {names}.": "لم تُستعمل الفضلة: ستصطدم الماسورة بما يلي: {names}.",
  "site/src/words.Say.rotate: Rotate the first elbow": "أديري الكوع الأول",
  "site/src/words.Say.clockwise: clockwise": "مع عقارب الساعة",
  "site/src/words.Say.counterclockwise: counterclockwise": "عكس عقارب الساعة",
  "site/src/words.Say.straight_up: straight up": "إلى الأعلى تمامًا",
  "site/src/words.Say.straight_down: straight down": "إلى الأسفل تمامًا",
  "site/src/words.Say.rotate_hint: Start with its open end pointing up, as you look from A toward B.": "ابدئي وفتحته الحرّة إلى الأعلى، وأنتِ تنظرين من A نحو B.",
  "site/src/words.Say.dial: The first elbow, seen from A: {degrees}° {way}": "الكوع الأول كما يُرى من A: {degrees}° {way}",
  "site/src/words.Say.pipe_diameter: Pipe’s outside diameter": "قطر الماسورة الخارجي",
  "site/src/words.Say.diameter_is: For an outside diameter of {length} mm": "لقطر خارجي {length} مم",
  "site/src/words.Say.mark: With a tape, that’s <b>{length} mm</b> around the pipe from its top.": "بشريط القياس: <b>{length} مم</b> حول الماسورة بدءًا من أعلاها.",
  "site/src/words.Say.mark_miss: Each millimeter that the mark is off moves the second elbow by {length} mm, so check against B before you fix the joint.": "كل مليمتر من الخطأ في العلامة يزيح الكوع الثاني بمقدار {length} مم، فتحقّقي من المحاذاة مع B قبل تثبيت الوصلة.",
  "site/src/words.Say.mark_hint: Give the diameter, to measure the turn with a tape.": "أدخلي القطر لتقيسي الدوران بشريط القياس.",
  "site/src/words.Say.from_corner: From the corner": "من الزاوية",
  "site/src/words.Say.from_top: From the top": "من الأعلى",
  "site/src/words.Say.from_side: From the side": "من الجانب",
  "site/src/words.Say.shortened: The straight pieces are drawn shorter than they are.": "القطعتان المستقيمتان مرسومتان أقصر من طولهما الحقيقي.",
  "site/src/words.Say.far_faces: Far from the pipe, obstacles are cut off, or drawn nearer than they are.": "ما بَعُد من العوائق عن الماسورة مقصوص في الرسم، أو مرسوم أقرب من موضعه الحقيقي.",
  "site/src/words.Say.sideways_is: sideways {length}": "جانبيًا {length}",
  "site/src/words.Say.up_is: up {length}": "للأعلى {length}",
  "site/src/words.Say.down_is: down {length}": "للأسفل {length}",
  "site/src/words.Say.true_offset_is: true offset {length}": "الإزاحة الفعلية {length}",
  "site/src/words.Say.advance_is: advance {length}": "التقدّم {length}",
  "site/src/words.Say.travel_is: travel {length}": "المائل {length}",
  "site/src/words.Say.to_center_is: {length} to center": "{length} للمركز",
  "site/src/words.Say.room_is: room {length}": "المتاح {length}",
  "site/src/words.Say.turn_drawing: Turn the drawing by dragging, or with the arrow keys": "أديري الرسم بالسحب أو بمفاتيح الأسهم",
  "site/src/words.Say.drag_hint: Drag to turn it": "اسحبي لتدوير الرسم",
  "site/src/words.Say.reset_view: Reset the view": "إعادة المنظر",
  "site/src/words.Say.across_run: The triangle across the run": "المثلث العرضي",
  "site/src/words.Say.along_run: The triangle along the run": "المثلث الطولي",
  "site/src/words.Say.true_offset: True offset": "الإزاحة الفعلية",
  "site/src/words.Say.rotation: Rotation": "الدوران",
  "site/src/words.Say.travel: Travel": "المائل",
  "site/src/words.Say.advance: Advance": "التقدّم",
  "site/src/words.Say.adds_up: How it adds up": "تفصيل الحساب",
  "site/src/words.Say.piece: Piece": "القطعة",
  "site/src/words.Say.start_allowance: Start allowance": "الخصم عند أولها",
  "site/src/words.Say.cut: Cut": "طول القص",
  "site/src/words.Say.end_allowance: End allowance": "الخصم عند آخرها",
  "site/src/words.Say.center_to_center: Center to center": "من المركز إلى المركز",
  "site/src/words.Say.allowance_is: A pipe stops {allowance} mm short of an elbow’s center: that’s {mouth} from the center to the mouth, less {socket} of socket.": "تقف الماسورة قبل مركز الكوع بمقدار {allowance} مم: أي {mouth} من المركز إلى الفوهة، ناقص {socket} عمق التجويف.",
  "site/src/words.Say.run_is: Along the run, {first} + {advance} of advance + {last} make the {room} mm of room.": "على طول الخط: {first} + {advance} للتقدّم + {last} تساوي المسافة المتاحة، {room} مم.",
  "site/src/words.Say.stock_hint: Sizes vary by maker, so check them against your own fittings.": "تختلف المقاسات من مصنع إلى آخر، فقارنيها بالقطع التي لديكِ.",
  "site/src/words.Say.no_elbows: You have no elbows. Add one to plan a route.": "ليس لديكِ أكواع. أضيفي كوعًا لتخطيط المسار.",
  "site/src/words.Say.stock_damaged: Some of your saved elbows couldn’t be read. Add any that are missing.": "تعذّرت قراءة بعض أكواعك المحفوظة. أضيفي ما ينقص منها.",
  "site/src/words.Say.add_elbow: Add an elbow": "إضافة كوع",
  "site/src/words.Say.edit_elbow: Edit the {angle}° elbow": "تعديل كوع {angle}°",
  "site/src/words.Say.angle: Angle": "الزاوية",
  "site/src/words.Say.socket_depth: Socket depth": "عمق التجويف",
  "site/src/words.Say.center_to_mouth: Center to mouth": "من المركز إلى الفوهة",
  "site/src/words.Say.elbow_hint: The angle is how far the pipe turns from straight ahead. The center is where the two pipes’ center lines meet.": "الزاوية هي مقدار انحراف الماسورة عن استقامتها. والمركز هو نقطة التقاء محورَي الماسورتين.",
  "site/src/words.Say.bad_angle: Enter an angle from 1 to 90, with up to two decimals.": "أدخلي زاوية من 1 إلى 90، بمنزلتين عشريتين على الأكثر.",
  "site/src/words.Say.mouth_too_near: This can’t be less than the socket’s depth.": "لا يمكن أن يقلّ هذا عن عمق التجويف.",
  "site/src/words.Say.duplicate: You already have this elbow.": "هذا الكوع موجود لديكِ.",
  "site/src/words.Say.save: Save": "حفظ",
  "site/src/words.Say.cancel: Cancel": "إلغاء",
  "site/src/words.Say.remove: Remove": "حذف",
  "site/src/words.Say.removed: Removed the {angle}° elbow.": "حُذف كوع {angle}°.",
  "site/src/words.Say.undo: Undo": "تراجع",
  "site/src/words.Say.copy_list: Copy the list": "نسخ الأطوال",
  "site/src/words.Say.print: Print": "طباعة",
  "site/src/words.Say.copied: Copied, ready to paste in a message.": "نُسخت الأطوال، ويمكنك لصقها في رسالة.",
  "site/src/words.Say.not_copied: This browser wouldn’t copy it.": "لم يسمح المتصفح بالنسخ.",
  "site/src/words.Say.job_is: {side} {sideways} mm, {level} {vertical} mm, in {room} mm of room": "{side} {sideways} مم، {level} {vertical} مم، والمسافة المتاحة {room} مم",
  "site/src/words.Say.bare_pipe_is: Bare pipe: at least {length} mm on each piece": "الجزء المكشوف: {length} مم على الأقل من كل قطعة",
  "site/src/words.Say.cut_is: {number}. {name}: {length} mm": "{number}. {name}\u200f: {length} مم",
  "site/src/words.Say.rotation_is: Rotate the first elbow from the top, looking from A: {degrees}° {way}": "أديري الكوع الأول من الأعلى، وأنتِ تنظرين من A\u200f: {degrees}° {way}",
  "site/src/words.Say.mark_is: Tape mark: {length} mm around the pipe from its top, for an outside diameter of {diameter} mm": "علامة شريط القياس: {length} مم حول الماسورة بدءًا من أعلاها، لقطر خارجي {diameter} مم",
  "site/src/words.Say.obstacles_are: Obstacles, in mm from A and its center line:": "العوائق، بالمليمتر من A ومن محورها:",
  "site/src/words.Say.obstacle_is: {name}: {faces}": "\u200f{name}\u200f: {faces}",
  "site/src/words.Say.clearance_is: Clearance: {length} mm": "الخلوص: {length} مم",
  "document: Pipe Around the Corner": "ماسورة حول الزاوية",
  "text: Your changes couldn't be saved on this device.": "تعذّر حفظ تغييراتك على هذا الجهاز.",
  "text: A change wasn't kept, because its item has been closed, replaced or removed.": "لم يُحفظ أحد التغييرات لأن عنصره أُغلق أو استُبدل أو حُذف.",
  "text: Dismiss": "إغلاق",
  "text: This isn't valid.": "هذه القيمة غير صالحة.",
  "text: That could be two numbers. Write {whole} or {decimal}.": "قد يُقرأ هذا بطريقتين. اكتبي {whole} أو {decimal}.",
  "text: This page has changed, and your text may not have been saved. You had typed: “{text}”": "تغيّرت الصفحة، وربما لم يُحفظ ما كتبتِه: «{text}»",
  "text: Something went wrong.": "حدث خطأ.",
  "text: Notifications": "الإشعارات",
  "text: This page did not load fully.": "لم تُحمَّل الصفحة كاملة.",
  "text: This browser is too old for this page, so parts of it may not work.": "هذا المتصفح قديم، وقد لا تعمل بعض أجزاء الصفحة.",
  "text: Reload": "إعادة التحميل",
  "text: (what you haven't saved will be lost)": "(سيضيع ما لم يُحفظ)"
}
