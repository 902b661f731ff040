{"id": "066486fd01b2307e9c0000abcf06a06c", "stage": "closed", "closes_from": "2027-01-08T03:59:58.418Z", "method": 2, "plan": {"title": "closed", "deadline": "2027-01-08T03:59:57.405764Z", "nearby_meters": 1000, "schedules": 20, "limits": {"size_gap": 10.0, "poverty_gap": 5.0, "phone_gap": 5.0}, "counties": [{"code": "siaya", "capacities": [7, 7]}, {"code": "busia", "capacities": [4, 4]}, {"code": "kitui", "capacities": [1]}], "audit_seconds": 1}, "coordinator_commitment": "c3eefb58d7c42440a9d4abec51d629544d635a6d936ff3c4d3fca96d611b3cf3", "service_commitment": "dedf044d75392a0659898648405353c81f902cfdd3e5ed0a494926ab728f70fe", "revealed": {"service_secret": "[REDACTED]", "coordinator_secret": "closed", "seed": "[REDACTED]"}, "villages": {"siaya": [{"code": "a1", "seal": "6edfc7cdc57a6bdbbe901e5f9109378ef843e7413558f4ed774730d0df7dd1e3", "profile": {"name": "Village", "latitude": 0.0, "longitude": 34.0, "households": 100, "poor_households": 30, "phone_households": 70}, "salt": "95d62b38c219341ecb864d73a0717c145125e53010149b27996d2d2ee4ac4958"}, {"code": "a2", "seal": "14a346fdf0330f8e793a2bb5ba86dea42a9248e754a236a5f8c4b74de7365023", "profile": {"name": "Village", "latitude": 0.0, "longitude": 34.0, "households": 100, "poor_households": 30, "phone_households": 70}, "salt": "e21455d679a43cb12f3c5dfc89cef335ce76921951d2c4060a21f90678245888"}, {"code": "a3", "seal": "2efd4a6eb408ce094ad4575190f5143dbfcaa6ce15f7801997d2836c118033b8", "profile": {"name": "Village", "latitude": 0.0, "longitude": 34.0, "households": 100, "poor_households": 30, "phone_households": 70}, "salt": "b02bc8805ee864c660639e6cc5b369e63dc31bd9d2615fc63069a11c7f99c164"}, {"code": "b1", "seal": "311dd47647c6b0bd4be90842e9ca7cfffef24773397bd286402f1d4ca7d470e2", "profile": {"name": "Village", "latitude": 0.0, "longitude": 34.1, "households": 100, "poor_households": 30, "phone_households": 70}, "salt": "1533f958e8fc94440de0b534707c138069e856283f38913170fcee1c3e93b0b2"}, {"code": "b2", "seal": "67ffcb65414eebfa8acdca5da14549c9b686fb52c13451f3880787560a4551cd", "profile": {"name": "Village", "latitude": 0.0, "longitude": 34.1, "households": 100, "poor_households": 30, "phone_households": 70}, "salt": "a1d8ef1db75a8d3fcef8665ffef4610fae263fe7d01a2710c61ccd6bd4486e3d"}, {"code": "b3", "seal": "1e6d2ab1ae469a8030a6c5ca634ed996efd55cd906b8725a5ee62ff71eb61df3", "profile": {"name": "Village", "latitude": 0.0, "longitude": 34.1, "households": 100, "poor_households": 30, "phone_households": 70}, "salt": "bad86e1f52341e056a0269dd887108b52315beab78f741d7395b1815372c1151"}, {"code": "c1", "seal": "005f7b2eeb3db7b29fd543384258dbda8e8439760fcc407367b96068a5656ad0", "profile": {"name": "Village", "latitude": 0.0, "longitude": 34.2, "households": 100, "poor_households": 30, "phone_households": 70}, "salt": "b8decd9a31dc1867d0c6f49e2c8874c061a522257d15d96d28698db4a37ef680"}, {"code": "c2", "seal": "030782d3308095f78abd4c9082e7acf7e7222f3136cc7df28306c5ea11cae71c", "profile": {"name": "Village", "latitude": 0.0, "longitude": 34.2, "households": 100, "poor_households": 30, "phone_households": 70}, "salt": "d2bd7292aa4de121e46f1eeaceb755a75014b7d43151c237b2530de36f4adf18"}, {"code": "d1", "seal": "a9f31eaafa82e3e43ff20d8252219cd76f5573320d269c878a4b4cbc7dc7d6c5", "profile": {"name": "Village", "latitude": 0.0, "longitude": 34.3, "households": 100, "poor_households": 30, "phone_households": 70}, "salt": "4cf57ac298d9f5f40a23b53ba02edae203185e5598f69c77cecc274d5bbaad8a"}, {"code": "d2", "seal": "44d50c7355a736d392eb0fb5bc2c19c7c59c1023f5302a14ec627efcaf36bcfc", "profile": {"name": "Village", "latitude": 0.0, "longitude": 34.3, "households": 100, "poor_households": 30, "phone_households": 70}, "salt": "5d792dd1b814c6d073d4ad419f5bc415d1931317d503726bf72e145ad3af2dc6"}, {"code": "e1", "seal": "e9ca994ef025c5a588b9a31444abf7a7a38c3e4a331fbca74a9d8532cbebc9ae", "profile": {"name": "Village", "latitude": 0.0, "longitude": 34.4, "households": 100, "poor_households": 30, "phone_households": 70}, "salt": "231ab95165070971e995a3e24d0056f95ad664ee33e1217d5bac213c6753fbf9"}, {"code": "e2", "seal": "41ae6b2cab08cf8d503246566c05bec7021df0d22628912a92101877d8692949", "profile": {"name": "Village", "latitude": 0.0, "longitude": 34.4, "households": 100, "poor_households": 30, "phone_households": 70}, "salt": "530d93d006374ac740b706ad8de9b5613035c70ce26033d1d8e99bb4c6a87bf0"}], "busia": [{"code": "busia-a1", "seal": "b4ea1b068dd27fe1266d6f7cbab0816c81a7a9b0e48afde61996fa9cad544351", "profile": {"name": "Village", "latitude": 0.0, "longitude": 34.0, "households": 100, "poor_households": 30, "phone_households": 70}, "salt": "5797eb9f63c6c42026d8fbc05ac15fc88d98167656c77aba19cf65c77bdefe8d"}, {"code": "busia-a2", "seal": "ce787d27c29a81ac54bc8ef974c3b2d7aefe8385e6f6cdb7798e9e601f54de0a", "profile": {"name": "Village", "latitude": 0.0, "longitude": 34.0, "households": 100, "poor_households": 30, "phone_households": 70}, "salt": "f41297599ad54b1e8b454de7ffe7ebc7bb88627e6112bd419ab4093186d97229"}, {"code": "busia-a3", "seal": "3013a38109aecac0a67d067031b34c3d2a513f58d9072535c61004bdbe8dbdcc", "profile": {"name": "Village", "latitude": 0.0, "longitude": 34.0, "households": 100, "poor_households": 30, "phone_households": 70}, "salt": "10e53977b5cbd7ea3d52a69e48d156adac12f2cd26877067d0aef277b65dd7d0"}, {"code": "busia-b1", "seal": "dc9da1e6daad1d44e98f3b96ac8f2c9da545f7d2848636813911714aa4de8591", "profile": {"name": "Village", "latitude": 0.0, "longitude": 34.1, "households": 100, "poor_households": 30, "phone_households": 70}, "salt": "5164d205e048b31d32f844e2dc0e4b90279b0dc83785bfc85dc6207de2e368de"}, {"code": "busia-b2", "seal": "cbe0b4737715679e03db1b13222edd5e093e2f173654a27ca4ad31faf33a7a03", "profile": {"name": "Village", "latitude": 0.0, "longitude": 34.1, "households": 100, "poor_households": 30, "phone_households": 70}, "salt": "49be2f94a7a3d87560a9e11e1ddaa603453cafe39e7954998e98cdee48007b52"}, {"code": "busia-c1", "seal": "184b3e8c11dcf9938bb0f5100d8f985a4db91d2d0c834765368e397fb2db7110", "profile": {"name": "Village", "latitude": 0.0, "longitude": 34.2, "households": 100, "poor_households": 30, "phone_households": 70}, "salt": "227c31856c83f3ba562f5269e8470e3252556ac1af140bbdc793f7436df079c5"}, {"code": "busia-d1", "seal": "20b495ca54773481e032be83552ce4fe3615138a25bb46aa9f9613d44230758f", "profile": {"name": "Village", "latitude": 0.0, "longitude": 34.3, "households": 100, "poor_households": 30, "phone_households": 70}, "salt": "b29b70f831a7a34d76df1f3a7772d0c5ac08f4e2070c5908ade8f29b5397b46a"}, {"code": "busia-e1", "seal": "2cb1c148fdf4a0448e1405bb2e1525f80d94d8fc701c25eaee00135219196897", "profile": {"name": "Village", "latitude": 0.0, "longitude": 34.4, "households": 100, "poor_households": 30, "phone_households": 70}, "salt": "dc0797aa8dc151bc670fa92feda111ae5cc7722708543f112e8adcd073045583"}], "kitui": []}, "draws": {"siaya": {"status": "no_draw", "reason": "no_schedule_kept"}, "busia": {"status": "drawn", "schedules_kept": 20, "chosen_schedule": 8, "waves": [{"wave": 1, "villages": 4, "households": 400, "poor_households": 120, "phone_households": 280}, {"wave": 2, "villages": 4, "households": 400, "poor_households": 120, "phone_households": 280}], "villages": [{"code": "busia-a1", "group": "busia-a1", "wave": 2, "times_first": 7, "chance_first": 0.35}, {"code": "busia-a2", "group": "busia-a1", "wave": 2, "times_first": 7, "chance_first": 0.35}, {"code": "busia-a3", "group": "busia-a1", "wave": 2, "times_first": 7, "chance_first": 0.35}, {"code": "busia-b1", "group": "busia-b1", "wave": 1, "times_first": 13, "chance_first": 0.65}, {"code": "busia-b2", "group": "busia-b1", "wave": 1, "times_first": 13, "chance_first": 0.65}, {"code": "busia-c1", "group": "busia-c1", "wave": 2, "times_first": 10, "chance_first": 0.5}, {"code": "busia-d1", "group": "busia-d1", "wave": 1, "times_first": 10, "chance_first": 0.5}, {"code": "busia-e1", "group": "busia-e1", "wave": 1, "times_first": 13, "chance_first": 0.65}]}, "kitui": {"status": "no_draw", "reason": "too_few_villages"}}}
{"id": "066486fd01fc68c9683b8103e50e8c06", "stage": "awaiting_secret", "closes_from": "2027-01-08T03:59:58.433Z", "method": 2, "plan": {"title": "drawing", "deadline": "2027-01-08T03:59:57.425587Z", "nearby_meters": 1000, "schedules": 20, "limits": {"size_gap": 10.0, "poverty_gap": 5.0, "phone_gap": 5.0}, "counties": [{"code": "siaya", "capacities": [7, 7]}, {"code": "busia", "capacities": [4, 4]}, {"code": "kitui", "capacities": [1]}], "audit_seconds": 1}, "coordinator_commitment": "27f3282691613a41f159fe0fb8f3791f3b99fa00fc62df29edeeafe496eb0fdd", "service_commitment": "cf4be61ac3c104888800e48dc953d30589ca48d6b962c311b1e6ecdd0645d404", "villages": {"siaya": [{"code": "a1", "seal": "5c035e08ffb894a38f990f02a4bde49bfc28490dc453d708ecb7c7dde582b3b1"}, {"code": "a2", "seal": "a9312cdeb156485c35148ee902c654db024775685eb81ad66fa664dd16d9d74b"}, {"code": "a3", "seal": "f7fd2df0b5acf7c6031d20f9842f84e455d586001572df63a08a52cbf52922e3"}, {"code": "b1", "seal": "c933cff7fe35df017d32c06c1563d97950b7965f0db009d7d5a9b872fea00a90"}, {"code": "b2", "seal": "2fa441f27e42f060a462623c9ac7f399941586d7e39e3be3f58a06f710bf5fe2"}, {"code": "b3", "seal": "e78c2807e783b051269fbf392ec9c1970f84652137a3e41eef9cf3a3cf72d999"}, {"code": "c1", "seal": "03edb6e3ab9d5134c9cddb5359b256881959e36ad39655666a0af8fc9b207d85"}, {"code": "c2", "seal": "be2aa6c00cff878fb333e246e36d0274edfea8eb3735988c2acb0578d0ae19b8"}, {"code": "d1", "seal": "e43edb1e729fcd430a8de9f5e03d6976b5e299ae5bd0121b6b35e1206509d2d8"}, {"code": "d2", "seal": "b37a06cea00d199264d186f01f673de6331c4a8b9b17d2ee6283acfdbdada651"}, {"code": "e1", "seal": "d5cccee6a7fcfd224c7c36cdddf2f3f88f73bc3e6ed0a31071399598d7f6d571"}, {"code": "e2", "seal": "2a3b77f00b32bf92c51f21cd89dc8d8151fce54a7dcf6f7762c68655d8fb4108"}], "busia": [{"code": "busia-a1", "seal": "343ea24989595c78691213eb6d5893da59abb4219d9169d448726bb30085a938"}, {"code": "busia-a2", "seal": "7e02da7fc09129de1120659405ddcb70add4ba7b706df7139eb43d9b4096600f"}, {"code": "busia-a3", "seal": "4fca9912b91bed460fe34282f169625c16f1f5bf94373d15a67c125a0756203a"}, {"code": "busia-b1", "seal": "48c88722eda531729e07f63814dd9f28a72598713ca5de1fe36492a07dd9c2e4"}, {"code": "busia-b2", "seal": "1cf2d079e854e663462b4647e6015418f004533c8df27b0019de03982cbff2d0"}, {"code": "busia-c1", "seal": "f7b8dbad0cf0a87bca7430cd2979934ca6d20f44ea440b78fc2fb23a9835b8ed"}, {"code": "busia-d1", "seal": "788294a1ca6e4c3ccb589249a83732b2825c461e1871961f9e58ebd4f89c73f8"}, {"code": "busia-e1", "seal": "eb0aec9d08da2b09599f65b9bb3871a83a1fab1b1afd7a0776539ccd46776fc7"}], "kitui": []}, "draws": {"siaya": {"status": "pending"}, "busia": {"status": "pending"}, "kitui": {"status": "pending"}}}
{"id": "066486fd023ed00a484b74c2e7728268", "stage": "awaiting_secret", "closes_from": "2027-01-08T03:59:58.453Z", "method": 2, "plan": {"title": "locked", "deadline": "2027-01-08T03:59:57.442422Z", "nearby_meters": 1000, "schedules": 20, "limits": {"size_gap": 10.0, "poverty_gap": 5.0, "phone_gap": 5.0}, "counties": [{"code": "siaya", "capacities": [7, 7]}, {"code": "busia", "capacities": [4, 4]}, {"code": "kitui", "capacities": [1]}], "audit_seconds": 1}, "coordinator_commitment": "14493f5f5470ed48c3f103d917ec52ae9005fa3913128031d0fac2a49ac3cc41", "service_commitment": "5d26a41a2077224a5723922a49c604a38ad551e569dbbfdccf281d88d0710cd6", "villages": {"siaya": [{"code": "a1", "seal": "4b67fb374d39064f2a42000c0adf8cd45a7fbe65ace91e442c5950f9d93e2a1e"}, {"code": "a2", "seal": "23bf0686a56cd0995d616b0b090d3741407210216d2e1be64933fba201d48852"}, {"code": "a3", "seal": "fa9d9c37c3edbe199957b8ebaf0f55c348912d39c6b2bda7098396300f673190"}, {"code": "b1", "seal": "6f3ac566c0f762d28fea943b60ae24986170583d89c67bd1662eb3c4ca6b4e2b"}, {"code": "b2", "seal": "d00b3ee478eb30cbd4a905b8d355547fcd489e2f38528da7de5e19635abf4327"}, {"code": "b3", "seal": "adfc7c3b2a12b162a63db28310a8df3d7e6f77a39d9049e6bfb4e6b5c40cfd1b"}, {"code": "c1", "seal": "8f3e099dd5674855339d31021d7aba30e95fdba241bbbc9af3aabe728c72d8b3"}, {"code": "c2", "seal": "849fd73724f625bb120884026a56ae4dd3f65b26a5f858de7070612132a481cf"}, {"code": "d1", "seal": "e471d892f009d9fc7e45d34a1ed2c7ca9c196958b7218843af1af001dd50c89a"}, {"code": "d2", "seal": "46ad8885243639d384921590e4505b17aa531de7ea3ec46a5a3dcf15a9a21d36"}, {"code": "e1", "seal": "472389bee820054cf84e39638f3c175cd5860eae71bafad54dbf74315275625a"}, {"code": "e2", "seal": "02068033979626953af1913f20239930f5c33b84100ac55c9ff2f2387d7c72fc"}], "busia": [{"code": "busia-a1", "seal": "7a7bb80e581fae04bb40c64bfb30b079aa0920c6e8ef76e9d75bf77d5cf47823"}, {"code": "busia-a2", "seal": "480336ce4882c08c0bfa28dfae41c90c0398991d39cc522cee408488c940e093"}, {"code": "busia-a3", "seal": "8222550042a135366a2a41310aec2770d34721da19476c6bddc719fd07e3b4bb"}, {"code": "busia-b1", "seal": "186c10278bbef562069e98d497744de6d1ea56a231ba4394b6eb24d51fd7fadb"}, {"code": "busia-b2", "seal": "6bae3ec180e949cf0daddf0533ed0485646bb966b6de306cd8b319465589bee1"}, {"code": "busia-c1", "seal": "4e3be513cd34eef8286f141b08d3892e84c7ea261972a37c1991a8dc6a15a50d"}, {"code": "busia-d1", "seal": "2bf17b1fb816f488c39906d8bfc2f470b2561872f41c6d2951cb4431970f281b"}, {"code": "busia-e1", "seal": "c735beaa398ef3d444f52c3dcf24c53b29440e8837b520760589925d4ee46f6c"}], "kitui": []}, "draws": {"siaya": {"status": "pending"}, "busia": {"status": "pending"}, "kitui": {"status": "pending"}}}
{"id": "066486fd4e47a825faebd8ab7a834ee9", "stage": "open", "method": 2, "plan": {"title": "open", "deadline": "2027-01-08T04:00:02.425165Z", "nearby_meters": 1000, "schedules": 20, "limits": {"size_gap": 10.0, "poverty_gap": 5.0, "phone_gap": 5.0}, "counties": [{"code": "siaya", "capacities": [7, 7]}, {"code": "busia", "capacities": [4, 4]}, {"code": "kitui", "capacities": [1]}], "audit_seconds": 1}, "coordinator_commitment": "2348f998744212575d85959674f9607ab26f67708a917157472832386337c904", "service_commitment": "9ce659d63727519efc28876fb48cc303875f4c26d16dd166044fa3873cf72c0a", "villages": {"siaya": [{"code": "a1", "seal": "c0240502e47af81041d6630db90b117095bd323b97763afdb3cca66ec99736eb"}, {"code": "a2", "seal": "0627ae5867e243ba4df62adb1cb8074d1ce854f727ea09f898f5baf70d3d7ced"}, {"code": "a3", "seal": "80dc38be4ff6d594e8f7d5198cdd669e721c83218422f7ef97b85604a3ba608e"}, {"code": "b1", "seal": "ac4f30341fe0a83f5c0a30bed2f2af34d121d903552c49801e9be41cc01921d9"}, {"code": "b2", "seal": "52e2902af9577f77de6af8470d1a61b0c3882de1f29e8496ca5ccab325561461"}, {"code": "b3", "seal": "7f14f1c51c67ad48fe904a67a2ca1ce8315d33845f8a222147532fba2ae7cb9e"}, {"code": "c1", "seal": "d37574f0283147e28387865a75fbb72445a62322428d793a1a67d3c91a1d290c"}, {"code": "c2", "seal": "6ebe27a0210c56cd0f90de4a70c8102477bec4cc7fa5b0a435871ff85457d8d0"}, {"code": "d1", "seal": "9b914b928e7d6602b52ab0bf655c4aa06de67e21813241e43e40efec051bcb82"}, {"code": "d2", "seal": "94b949b244762f329e7b504fc0512dc83d13a93c9b5b03c31b4e53f11131acd4"}, {"code": "e1", "seal": "28ba94b07788836a38631f85fa8e88847921cf7134f459481c012dbc7573a42d"}, {"code": "e2", "seal": "b3b39c60685e0fc1c6d3cc0187721184a964ad0be1cec0a9d0b17f0f440874f1"}], "busia": [{"code": "busia-a1", "seal": "6ddd85ee92a34eab62a9f10e77aa2b3d3c3ff91692d00fc53fe7dec319ae547e"}, {"code": "busia-a2", "seal": "da9c1d4b08b5acc9b44064140e2dea79131f62d3700b7210fcd84de150bb6682"}, {"code": "busia-a3", "seal": "23a042a8fb182ec032365e1808ecf47313c1d728a52b2f1bf433e7b883fe9c27"}, {"code": "busia-b1", "seal": "2b976f756c6dc561044306dfdedfee356ceb656fc55cb1b65697aee72452a921"}, {"code": "busia-b2", "seal": "fa9267746bd1ce3b7ef6ffd923c394d49ff96ba8b5a311b8bfdd8c49457b0d75"}, {"code": "busia-c1", "seal": "30a9aabb207728a5d03c728f6520a490fcda3829696804eab059829c598fc1ea"}, {"code": "busia-d1", "seal": "11610ce75ec13b523d16010bcef93219030f10f568fe15a9d3b753fbf1473e54"}, {"code": "busia-e1", "seal": "41c02d349551ac1f0a5595ed70652a40cef30202658b9c460365f5d066ea91fa"}], "kitui": []}, "draws": {"siaya": {"status": "pending"}, "busia": {"status": "pending"}, "kitui": {"status": "pending"}}}
