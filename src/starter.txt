# character | reading | meaning | immediate parts
#
# Common simplified characters. The parts describe the printed shape, and not the history.
# A line says where its parts are, by signs such as ⿰, and ？ stands for other strokes.
# Only a part that fills nearly the whole character has no sign.
# The palette calls a part by its meaning, up to the first semicolon.

# Basic parts. A few have another in plain sight, and their leftover strokes aren't listed.
木 | mù | tree; wood |
口 | kǒu | mouth |
人 | rén | person |
水 | shuǐ | water |
火 | huǒ | fire |
日 | rì | sun; day |
月 | yuè | moon; month |
女 | nǚ | woman |
子 | zǐ | child |
心 | xīn | heart |
手 | shǒu | hand |
目 | mù | eye |
耳 | ěr | ear |
田 | tián | field |
土 | tǔ | earth; soil |
山 | shān | mountain |
雨 | yǔ | rain |
米 | mǐ | rice |
禾 | hé | grain | 木
竹 | zhú | bamboo |
食 | shí | food; to eat |
鱼 | yú | fish | ⿳？田一
羊 | yáng | sheep |
马 | mǎ | horse |
鸟 | niǎo | bird |
虫 | chóng | insect; worm |
犬 | quǎn | dog | 大
豕 | shǐ | pig |
门 | mén | door; gate |
刀 | dāo | knife |
弓 | gōng | bow |
皿 | mǐn | dish; vessel |
酉 | yǒu | wine jar; tenth earthly branch |
力 | lì | strength |
大 | dà | big |
小 | xiǎo | small |
一 | yī | one |
八 | bā | eight |
卜 | bǔ | foretell |
十 | shí | ten |
千 | qiān | thousand | 十
又 | yòu | again |
寸 | cùn | inch |
丁 | dīng | cube; fourth heavenly stem |
士 | shì | scholar |
夕 | xī | evening |
欠 | qiàn | owe; to lack | ⿱？人
甘 | gān | sweet |
甲 | jiǎ | armor; first heavenly stem |
下 | xià | below | ⿱一卜
少 | shǎo | few | ⿱小？
也 | yě | also |
乃 | nǎi | thus |
乞 | qǐ | beg |
反 | fǎn | opposite | ⿸？又
包 | bāo | wrap; bun |
交 | jiāo | cross; to hand over |
考 | kǎo | test; to examine |
生 | shēng | life; raw |
艹 | cǎo | grass; the top of many plants' names |
宀 | mián | roof |
囗 | wéi | enclosure |
爫 | zhǎo | claw |

# A squeezed form has its full form as its only part, so that picking either one finds it.
亻 | rén | person, left | 人
氵 | shuǐ | water, left | 水
扌 | shǒu | hand, left | 手
饣 | shí | food, left | 食
灬 | huǒ | fire, below | 火
⺮ | zhú | bamboo, top | 竹

# Trees
林 | lín | woods | ⿰木木
森 | sēn | forest | ⿱木林
杏 | xìng | apricot | ⿱木口
呆 | dāi | dull; to stay | ⿱口木
困 | kùn | sleepy; trapped | ⿴囗木
休 | xiū | rest | ⿰亻木
本 | běn | root; origin | ⿻木一
体 | tǐ | body | ⿰亻本
李 | lǐ | plum | ⿱木子
果 | guǒ | fruit | ⿱田木
村 | cūn | village | ⿰木寸
对 | duì | correct; pair | ⿰又寸
树 | shù | tree; to set up | ⿰木对
相 | xiāng | mutual | ⿰木目
想 | xiǎng | think; to want | ⿱相心
箱 | xiāng | box | ⿱⺮相
霜 | shuāng | frost | ⿱雨相
枯 | kū | withered | ⿰木古
椅 | yǐ | chair | ⿰木奇
架 | jià | rack; frame | ⿱加木
采 | cǎi | pick; to gather | ⿱爫木

# Mouths
品 | pǐn | goods; to taste | ⿱口⿰口口
回 | huí | return | ⿴囗口
哭 | kū | cry | ⿱⿰口口犬
器 | qì | utensil; device | ⿳⿰口口犬⿰口口
古 | gǔ | ancient | ⿱十口
叶 | yè | leaf | ⿰口十
吉 | jí | lucky | ⿱士口
舌 | shé | tongue | ⿱千口
占 | zhàn | occupy | ⿱卜口
名 | míng | name | ⿱夕口
加 | jiā | add | ⿰力口
和 | hé | and; harmony | ⿰禾口
问 | wèn | ask | ⿵门口
吗 | ma | question word | ⿰口马
唱 | chàng | sing | ⿰口昌
可 | kě | can; may | ⿹丁口
奇 | qí | strange | ⿱大可
哥 | gē | big brother | ⿱可可
歌 | gē | song | ⿰哥欠
胡 | hú | reckless; as in 胡椒, pepper | ⿰古月

# On the menu
吃 | chī | eat | ⿰口乞
饭 | fàn | cooked rice; meal | ⿰饣反
饺 | jiǎo | dumpling | ⿰饣交
饱 | bǎo | full from eating | ⿰饣包
菜 | cài | vegetable; dish | ⿱艹采
茄 | qié | eggplant | ⿱艹加
桔 | jú | tangerine | ⿰木吉
咖 | kā | coffee, in 咖啡 | ⿰口加
酒 | jiǔ | wine; alcohol | ⿰氵酉
汁 | zhī | juice | ⿰氵十
奶 | nǎi | milk | ⿰女乃
鸡 | jī | chicken | ⿰又鸟
鸭 | yā | duck | ⿰甲鸟
虾 | xiā | shrimp | ⿰虫下
粥 | zhōu | porridge | ⿲弓米弓
粉 | fěn | powder; rice noodles | ⿰米分
糊 | hú | paste | ⿰米胡
炒 | chǎo | stir-fry | ⿰火少
烤 | kǎo | roast | ⿰火考
点 | diǎn | dot; to order food | ⿱占灬
鲜 | xiān | fresh | ⿰鱼羊
香 | xiāng | fragrant | ⿱禾日
甜 | tián | sweet | ⿰舌甘
苦 | kǔ | bitter | ⿱艹古
淡 | dàn | bland; light | ⿰氵炎
盆 | pén | basin | ⿱分皿

# Everyday
从 | cóng | from; to follow | ⿰人人
众 | zhòng | crowd | ⿱人从
坐 | zuò | sit | ⿱从土
他 | tā | he | ⿰亻也
她 | tā | she | ⿰女也
们 | men | plural ending | ⿰亻门
好 | hǎo | good | ⿰女子
妈 | mā | mother | ⿰女马
男 | nán | man | ⿱田力
安 | ān | peace | ⿱宀女
字 | zì | written character | ⿱宀子
家 | jiā | home; family | ⿱宀豕
明 | míng | bright | ⿰日月
朋 | péng | friend | ⿰月月
昌 | chāng | thriving | ⿱日日
晶 | jīng | crystal | ⿱日⿰日日
早 | zǎo | early; morning | ⿱日十
草 | cǎo | grass | ⿱艹早
星 | xīng | star | ⿱日生
时 | shí | time | ⿰日寸
间 | jiān | between; room | ⿵门日
闻 | wén | smell; to hear | ⿵门耳
天 | tiān | sky; day | ⿱一大
尖 | jiān | pointed | ⿱小大
分 | fēn | divide; minute | ⿱八刀
多 | duō | many | ⿱夕夕
双 | shuāng | pair | ⿰又又
思 | sī | think | ⿱田心
苗 | miáo | sprout | ⿱艹田
打 | dǎ | hit | ⿰扌丁
炎 | yán | flame | ⿱火火
秋 | qiū | autumn | ⿰禾火
仙 | xiān | immortal | ⿰亻山
河 | hé | river | ⿰氵可
湖 | hú | lake | ⿰氵胡
洋 | yáng | ocean | ⿰氵羊
